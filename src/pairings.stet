// Finds the best pairing of a catch-up course with a plan, for each number of hours.
//
// Every pairing is tried. A group gains the same topics from many courses, so its chance with those
// topics is worked out once and kept.
import parallel
import ./courses { Course, gains, teaching_order }
import ./exam { Exam, Hours }
import ./fraction { Fraction }
import ./lessons { chance_for }
import ./limit { TooCostly, list_bytes, nat_bytes }
import ./plans { Outlook }

// `plan` is a position in the exam's plans.
pub data Pairing { course: Course, hours: Int, plan: Int, after: Outlook }

fn Pairing.beats(self, other: Pairing) -> Bool {
  by_worst = @after.worst.compare(other.after.worst)
  if by_worst != 0 { return by_worst > 0 }
  by_passes = @after.passes.compare(other.after.passes)
  if by_passes != 0 { return by_passes > 0 }
  if @hours != other.hours { return @hours < other.hours }

  // They take as long, so neither course is the start of the other. The lower list is then the one
  // that has the first topic on which they differ.
  if @course != other.course { return @course < other.course }
  @plan < other.plan
}

// A group that sits a plan, having gained some topics.
data Sitting { plan: Int, group: Int, gained: List<Text> }

fn sittings_after(exam: Exam, plan: Int, course: [Int]) -> List<Sitting> {
  order = teaching_order(exam, course)
  List.filled_by(exam.groups.size, group => {
    Sitting { plan, group, gained: gains(exam, exam.groups[group], order) }
  })
}

fn Sitting.chance(self, exam: Exam) -> Fraction? {
  chance_for(exam, exam.plans[@plan], exam.groups[@group].with_covered(@gained))
}

// The chances that have been worked out so far, and about how much memory they take.
data Cache { chances: Map<Sitting, Fraction> = Map(), bytes: Int = 0 }

fn entry_bytes(sitting: Sitting, chance: Fraction) -> Int {
  topics = sitting.gained.sum(topic => list_bytes(0) + topic.size)
  list_bytes(sitting.gained.size) + topics + 2 * nat_bytes(chance.denominator)
}

// Makes sure that it has the wanted chances. If it has grown too large, it starts again.
fn Cache.fill(edit self, exam: Exam, wanted: [List<Sitting>]) {
  if @bytes > limit.max_bytes { self = Cache {} }

  var unknown = Set<Sitting>()
  for sittings in wanted {
    for sitting in sittings {
      if not @chances.has(sitting) { unknown.add(sitting) }
    }
  }

  missing = unknown.into_list()
  found = limit.map_in_shares(missing, sitting => {
    sitting.chance(exam) else fail TooCostly { plan: exam.plans[sitting.plan].name }
  })

  for at, sitting in missing {
    @chances[sitting] = found[at]
    @bytes += entry_bytes(sitting, found[at])
  }
}

fn outlooks_after(exam: Exam, plan: Int, batch: [Course], edit cache: Cache) -> List<Outlook> {
  wanted = parallel.map(batch, course => sittings_after(exam, plan, course))
  cache.fill(exam, wanted)
  parallel.map(wanted, sittings => {
    Outlook(exam.groups, sittings.map(sitting => copy cache.chances[sitting]))
  })
}

// This is enough to keep the cores busy, and takes little memory.
const sittings_in_a_batch = 20_000

// The best of some courses that all take `hours`, under one plan.
fn best_among(exam: Exam, plan: Int, hours: Int, listed: [Course], edit cache: Cache) -> Pairing? {
  var best: Pairing? = none
  for batch in listed.chunks(sittings_in_a_batch.ceil_div(exam.groups.size)) {
    for at, after in take outlooks_after(exam, plan, batch, edit cache) {
      keep_better(edit best, Pairing { course: batch[at], hours, plan, after })
    }
  }

  best
}

fn keep_better(edit best: Pairing?, take rival: Pairing) {
  if best is some(held) and not rival.beats(held) { return }
  best = rival
}

// The best pairing of at most 0 hours, then 1, and so on up to `hours`. It tries the plan at
// `chosen_plan`, or else every plan.
pub fn best_by_hours(exam: Exam, chosen_plan: Int?, hours: Hours) -> List<Pairing> {
  var cache = Cache {}, best: Pairing? = none, found = List<Pairing>()
  for total, listed in courses.that_fit(exam, hours) {
    for plan in 0..exam.plans.size {
      if (chosen_plan else plan) != plan { continue }
      if best_among(exam, plan, total, listed, edit cache) is some(rival) {
        keep_better(edit best, rival)
      }
    }

    found.push(best else panic("the empty course always fits"))
  }

  found
}
