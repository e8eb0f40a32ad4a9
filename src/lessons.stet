// Finds the catch-up lesson that helps most. A lesson is one topic, taught to all who missed it and
// have its needs.
import ./exam { Exam, Plan }
import ./fraction { Fraction }
import ./limit
import ./plans { Outlook, is_pass_chance }

pub data Lesson { topic: Text, after: Outlook }

// How a class fares under one plan now, and after each lesson that it could be given.
pub type CatchUp { pub readonly before: Outlook, pub readonly lessons: List<Lesson> }
  claim every lesson in @lessons { lesson.after.chances.size == @before.chances.size }

fn try_lesson(exam: Exam, plan: Plan, before: Outlook, topic: Str) -> Lesson {
  require before.chances.size == exam.groups.size
  claim if succeeds { result.topic == topic }
  claim if succeeds {
    result.after.chances.size == exam.groups.size and result.after.counts_pupils_of(exam.groups)
  }

  claim if succeeds {
    every at, group in exam.groups {
      if is_pass_chance(before.chances[at], exam.bank, plan, group) {
        after = group.after_lesson(topic, exam.needs_of(topic))
        is_pass_chance(result.after.chances[at], exam.bank, plan, after)
      }
    }
  }

  needs = exam.needs_of(topic)
  chances = List.filled_by(exam.groups.size, at => {
    group = exam.groups[at]
    if not group.gains_from_lesson(topic, needs) { return copy before.chances[at] }
    plans.pass_chance(exam.bank, plan, group.after_lesson(topic, needs))
  })

  Lesson { topic, after: Outlook(exam.groups, chances) }
}

pub fn CatchUp.new(exam: Exam, plan: Plan) -> CatchUp {
  // No topic is overlooked.
  claim if succeeds { result.lessons.size == exam.topics.size }
  claim if succeeds {
    every at, topic in exam.topics { result.lessons[at].topic == topic }
  }

  // Each lesson's chances are those of the groups with just its topic added, if they have its
  // needs.
  claim if succeeds { result.before.chances == plans.pass_chances(exam, plan) }
  claim if succeeds {
    every lesson in result.lessons {
      lesson.after.chances.size == exam.groups.size and every at, group in exam.groups {
        after = group.after_lesson(lesson.topic, exam.needs_of(lesson.topic))
        is_pass_chance(lesson.after.chances[at], exam.bank, plan, after)
      }
    }
  }

  claim if succeeds { result.before.counts_pupils_of(exam.groups) }
  claim if succeeds {
    every lesson in result.lessons { lesson.after.counts_pupils_of(exam.groups) }
  }

  before = Outlook(exam.groups, plans.pass_chances(exam, plan))
  lessons = limit.map_in_rounds(exam.topics, topic => try_lesson(exam, plan, before, topic))
  CatchUp { before, lessons }
}

// A tie goes to the lesson that leaves the worst-placed group better off, and then to the first.
pub fn CatchUp.best_for_class(self) -> Lesson? {
  claim (result is none)
    == every lesson in @lessons { lesson.after.passes.is_at_most(@before.passes) }

  spec passes = @lessons.map(lesson => lesson.after.passes)
  spec worsts = @lessons.map(lesson => lesson.after.worst)
  claim if result is some(best) {
    any place, lesson in @lessons { lesson == best and fraction.is_winner(place, passes, worsts) }
  }

  at = fraction.find_highest(
    @lessons.map(lesson => lesson.after.passes),
    tiebreaks: @lessons.map(lesson => lesson.after.worst),
  )
  if @lessons[at].after.passes.compare(@before.passes) > 0 { @lessons[at] } else { none }
}

// A tie goes to the lesson that does more for the class, and then to the first.
pub fn CatchUp.best_for_group(self, group: Int) -> Lesson? {
  require 0 <= group < @before.chances.size
  spec own_chances = @lessons.map(lesson => lesson.after.chances[group])
  spec passes = @lessons.map(lesson => lesson.after.passes)
  claim (result is none)
    == every chance in own_chances { chance.is_at_most(@before.chances[group]) }
  claim if result is some(best) {
    any place, lesson in @lessons {
      lesson == best and fraction.is_winner(place, own_chances, passes)
    }
  }

  chances = @lessons.map(lesson => lesson.after.chances[group])
  at = fraction.find_highest(chances, tiebreaks: @lessons.map(lesson => lesson.after.passes))
  if chances[at].compare(@before.chances[group]) > 0 { @lessons[at] } else { none }
}

// The lessons that would add passes, with the class's best one first.
pub fn CatchUp.helpful(self) -> List<Lesson> {
  claim is_permutation(
    result,
    @lessons.filter(lesson => not lesson.after.passes.is_at_most(@before.passes)),
  )

  var found = @lessons.filter(lesson => lesson.after.passes.compare(@before.passes) > 0)
  found.sort_with((a, b) => {
    (a.after.passes.compare(b.after.passes), a.after.worst.compare(b.after.worst)) > (0, 0)
  })

  found
}
