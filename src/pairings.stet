// Finds the best pairing of a catch-up course with a plan, for each number of hours.
//
// Every pairing is tried. A group gains the same topics from many courses, so its chance with those
// topics is worked out once and kept.
import parallel
import ./courses { Course, gains, is_course_of, teaching_order }
import ./exam { Exam, Group, Hours }
import ./fraction { Fraction }
import ./limit { list_bytes, nat_bytes }
import ./plans { Outlook, is_pass_chance }

// `plan` is a position in the exam's plans.
pub data Pairing { course: Course, hours: Int, plan: Int, after: Outlook }

// The group at `at`, with the topics that it gains written into its covered list. Claims compare
// the search with this group's own pass chance, which uses no cache.
fn group_after(exam: Exam, course: Course, at: Int) -> Group {
  group = exam.groups[at]
  group.with_covered(gains(exam, group, teaching_order(exam, course)))
}

spec fn is_chance_after(chance: Fraction, exam: Exam, plan: Int, course: Course, at: Int) -> Bool {
  0 <= plan < exam.plans.size
    and group_after(exam, course, at) returns _
    and is_pass_chance(chance, exam.bank, exam.plans[plan], group_after(exam, course, at))
}

spec fn is_outlook_after(exam: Exam, plan: Int, course: Course, after: Outlook) -> Bool {
  after.chances.size == exam.groups.size
    and after.counts_pupils_of(exam.groups)
    and every at, chance in after.chances { is_chance_after(chance, exam, plan, course, at) }
}

// True if some group does no better after that course, under that plan, than `worst`.
spec fn is_no_fairer(exam: Exam, plan: Int, course: Course, worst: Fraction) -> Bool {
  any at in 0..exam.groups.size {
    any chance: Fraction {
      is_chance_after(chance, exam, plan, course, at) and chance.is_at_most(worst)
    }
  }
}

spec fn is_compared(exam: Exam, chosen_plan: Int?, plan: Int) -> Bool {
  0 <= plan < exam.plans.size and (chosen_plan is none or chosen_plan == plan)
}

// True if it fits the hours, and has its course's own hours and chances.
spec fn Pairing.is_sound(self, exam: Exam, chosen_plan: Int?, hours: Int) -> Bool {
  @hours <= hours
    and is_course_of(@hours, exam, @course)
    and is_compared(exam, chosen_plan, @plan)
    and is_outlook_after(exam, @plan, @course, @after)
}

// True if none of the listed courses, under that plan, is fairer than `best`.
spec fn holds_off(best: Pairing?, exam: Exam, plan: Int, listed: [Course]) -> Bool {
  every course in listed {
    best is some(held) and is_no_fairer(exam, plan, course, held.after.worst)
  }
}

fn Pairing.beats(self, other: Pairing) -> Bool {
  claim if result {
    other.after.worst.is_at_most(@after.worst)
  } else {
    @after.worst.is_at_most(other.after.worst)
  }

  by_worst = @after.worst.compare(other.after.worst)
  if by_worst != 0 { return by_worst > 0 }
  by_passes = @after.passes.compare(other.after.passes)
  if by_passes != 0 { return by_passes > 0 }
  if @hours != other.hours { return @hours < other.hours }

  // They take as long, so neither course is the start of the other. The lower list is then the one
  // that has the first topic on which they differ.
  if @course != other.course { return @course < other.course }
  @plan < other.plan
}

// A group that sits a plan, having gained some topics.
data Sitting { plan: Int, group: Int, gained: List<Text> }

fn sittings_after(exam: Exam, plan: Int, course: Course) -> List<Sitting> {
  claim result.size == exam.groups.size
  claim every at, sitting in result {
    every chance: Fraction {
      if sitting.has_chance(chance, exam) { is_chance_after(chance, exam, plan, course, at) }
    }
  }

  order = teaching_order(exam, course)
  List.filled_by(exam.groups.size, group => {
    Sitting { plan, group, gained: gains(exam, exam.groups[group], order) }
  })
}

fn Sitting.pupils(self, exam: Exam) -> Group { exam.groups[@group].with_covered(@gained) }

spec fn Sitting.has_chance(self, chance: Fraction, exam: Exam) -> Bool {
  0 <= @plan < exam.plans.size
    and @pupils(exam) returns _
    and is_pass_chance(chance, exam.bank, exam.plans[@plan], @pupils(exam))
}

fn Sitting.chance(self, exam: Exam) -> Fraction {
  claim if succeeds { @has_chance(result, exam) }

  plans.pass_chance(exam.bank, exam.plans[@plan], @pupils(exam))
}

fn work_out(exam: Exam, sittings: [Sitting]) -> List<Fraction> {
  claim if succeeds { result.size == sittings.size }
  claim if succeeds {
    every at, sitting in sittings { sitting.has_chance(result[at], exam) }
  }

  limit.map_in_rounds(sittings, sitting => sitting.chance(exam), round_size: sittings.size)
}

// The chances that have been worked out so far, and about how much memory they take.
data Cache { chances: Map<Sitting, Fraction> = Map(), bytes: Int = 0 }

spec fn Cache.is_right_for(self, exam: Exam) -> Bool {
  every sitting, chance in @chances { sitting.has_chance(chance, exam) }
}

fn entry_bytes(sitting: Sitting, chance: Fraction) -> Int {
  topics = sitting.gained.sum(topic => list_bytes(0) + topic.size)
  list_bytes(sitting.gained.size) + topics + 2 * nat_bytes(chance.denominator)
}

// Makes sure that it has the wanted chances. If it has grown too large, it starts again.
fn Cache.fill(edit self, exam: Exam, wanted: [List<Sitting>]) {
  proved require @is_right_for(exam)
  claim if succeeds { @is_right_for(exam) }

  if @bytes > limit.max_bytes { self = Cache {} }

  var unknown = Set<Sitting>()
  for sittings in wanted {
    for sitting in sittings {
      if not @chances.has(sitting) { unknown.add(sitting) }
    }
  }

  missing = unknown.into_list()
  found = work_out(exam, missing)
  for at, sitting in missing {
    @chances[sitting] = found[at]
    @bytes += entry_bytes(sitting, found[at])
  }
}

fn outlooks_after(exam: Exam, plan: Int, batch: [Course], edit cache: Cache) -> List<Outlook> {
  proved require cache.is_right_for(exam)
  claim if succeeds { cache.is_right_for(exam) and result.size == batch.size }
  claim if succeeds {
    every at, after in result { is_outlook_after(exam, plan, batch[at], after) }
  }

  wanted = parallel.map(batch, course => sittings_after(exam, plan, course))
  cache.fill(exam, wanted)
  parallel.map(wanted, sittings => {
    Outlook(exam.groups, sittings.map(sitting => copy cache.chances[sitting]))
  })
}

// This is enough to keep the cores busy, and takes little memory.
const sittings_in_a_batch = 20_000

spec fn is_among(best: Pairing?, exam: Exam, plan: Int, hours: Int, listed: [Course]) -> Bool {
  if best is some(held) {
    held.plan == plan
      and held.hours == hours
      and listed.has(held.course)
      and is_outlook_after(exam, plan, held.course, held.after)
  }
}

// The best of some courses that all take `hours`, under one plan.
fn best_among(exam: Exam, plan: Int, hours: Int, listed: [Course], edit cache: Cache) -> Pairing? {
  proved require cache.is_right_for(exam)
  claim if succeeds {
    cache.is_right_for(exam) and holds_off(result, exam, plan, listed)
  }

  claim if succeeds { is_among(result, exam, plan, hours, listed) }

  batch_size = sittings_in_a_batch.ceil_div(exam.groups.size)
  var best: Pairing? = none, done = 0
  while done < listed.size {
    // `best` is one of the courses that have been tried, and none of those is fairer.
    invariant is_among(best, exam, plan, hours, listed)
      and holds_off(best, exam, plan, listed[..done])

    batch = listed[done..].first_items(batch_size)
    for at, after in take outlooks_after(exam, plan, batch, edit cache) {
      invariant holds_off(best, exam, plan, listed[..done + at])

      prove is_no_fairer(exam, plan, batch[at], after.worst)
      keep_better(edit best, Pairing { course: batch[at], hours, plan, after })
    }

    done += batch.size
  }

  best
}

fn keep_better(edit best: Pairing?, take rival: Pairing) {
  claim best == old best or best == old rival
  claim best is some(kept)
    and (old rival).after.worst.is_at_most(kept.after.worst)
    and if old best is some(had) { had.after.worst.is_at_most(kept.after.worst) }

  if best is some(held) and not rival.beats(held) { return }
  best = rival
}

// True if no course of less than `end` hours, under any plan that's compared, is fairer than
// `best`.
spec fn holds_off_all(
  best: Pairing?,
  exam: Exam,
  chosen_plan: Int?,
  by_hours: [List<Course>],
  end: Int,
) -> Bool {
  every total, listed in by_hours {
    every plan in 0..exam.plans.size {
      if total < end and is_compared(exam, chosen_plan, plan) {
        holds_off(best, exam, plan, listed)
      }
    }
  }
}

// The best pairing of at most 0 hours, then 1, and so on up to `hours`. It tries the plan at
// `chosen_plan`, or else every plan.
pub fn best_by_hours(exam: Exam, chosen_plan: Int?, hours: Hours) -> List<Pairing> {
  claim if succeeds { result.size == hours + 1 }
  claim if succeeds {
    every most, named in result { named.is_sound(exam, chosen_plan, most) }
  }

  // No course that fits, under any plan compared, gives its worst-placed group a better chance.
  claim if succeeds {
    every most, named in result {
      every total in 0..=most {
        every plan in 0..exam.plans.size {
          every course: Course {
            if is_course_of(total, exam, course) and is_compared(exam, chosen_plan, plan) {
              is_no_fairer(exam, plan, course, named.after.worst)
            }
          }
        }
      }
    }
  }

  by_hours = courses.that_fit(exam, hours)
  var cache = Cache {}, best: Pairing? = none, found = List<Pairing>()
  for total, listed in by_hours {
    invariant cache.is_right_for(exam) and found.size == total
    invariant if best is some(held) { held.is_sound(exam, chosen_plan, total) }
    invariant every most, named in found {
      named.is_sound(exam, chosen_plan, most)
        and holds_off_all(named, exam, chosen_plan, by_hours, most + 1)
    }

    for plan in 0..exam.plans.size {
      invariant if best is some(held) { held.is_sound(exam, chosen_plan, total) }
      invariant holds_off_all(best, exam, chosen_plan, by_hours, total)
      invariant every earlier in 0..plan {
        if is_compared(exam, chosen_plan, earlier) { holds_off(best, exam, earlier, listed) }
      }

      if (chosen_plan else plan) != plan { continue }
      if best_among(exam, plan, total, listed, edit cache) is some(rival) {
        keep_better(edit best, rival)
      }
    }

    found.push(best else panic("the empty course always fits"))
  }

  found
}
