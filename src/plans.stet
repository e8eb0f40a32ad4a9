// Compares exam plans by how their worst-placed groups fare.
import ./counting
import ./exam { Exam, Group, Plan, Question }
import ./fraction { Fraction }
import ./limit
import ./papers
import ./scores { Scores, certainty }

pub fn pass_chance(bank: [Question], plan: Plan, group: Group) -> Fraction {
  // It's out of the papers that repeat no question, times the outcomes of each one's answers.
  claim if succeeds {
    result.denominator.value()
      == counting.papers_without_repeats(bank, plan.sections)
        * certainty.power(counting.answers_in(plan.sections))
  }

  papers.summarize_plan<Scores>(bank, plan, group).chance_of_at_least(plan.pass_mark)
}

// True if `pass_chance` gives this, and so doesn't find the plan too costly.
pub spec fn is_pass_chance(chance: Fraction, bank: [Question], plan: Plan, group: Group) -> Bool {
  pass_chance(bank, plan, group) returns _
    and if pass_chance(bank, plan, group) returns found { found == chance }
}

// How a class fares under one plan.
pub type Outlook {
  pub readonly chances: List<Fraction>,  // Each group's chance of passing.
  pub readonly worst: Fraction,
  pub readonly passes: Fraction,  // How many pupils are expected to pass.
}
  claim @chances.has(@worst)
  claim every chance in @chances { @worst.is_at_most(chance) }

// True if the expected passes are the sum of each group's pupils times its chance.
pub spec fn Outlook.counts_pupils_of(self, groups: [Group]) -> Bool {
  opaque
  if groups.size != @chances.size { return false }
  terms = range_list(0, groups.size).map(at => @chances[at].ratio().times(groups[at].pupils))
  @passes.ratio().is_worth(fraction.sum_of(terms))
}

pub fn Outlook.new(groups: [Group], chances: [Fraction]) -> Outlook {
  require groups.size == chances.size, groups.size > 0
  claim result.chances == chances
  claim result.counts_pupils_of(groups)

  passes = fraction.total(List.filled_by(groups.size, at => chances[at].times(groups[at].pupils)))
  Outlook { chances, worst: fraction.lowest(chances), passes }
}

// `outlooks` has one item for each plan, and `recommended` is a position in it.
pub data Comparison { outlooks: List<Outlook>, recommended: Int }

pub fn compare(exam: Exam) -> Comparison {
  claim if succeeds {
    result.outlooks.size == exam.plans.size and 0 <= result.recommended < exam.plans.size
  }

  claim if succeeds {
    every at, plan in exam.plans { result.outlooks[at].chances == pass_chances(exam, plan) }
  }

  claim if succeeds {
    every outlook in result.outlooks { outlook.counts_pupils_of(exam.groups) }
  }

  // Under every plan, some group does no better than any group does under the recommended one.
  claim if succeeds {
    every outlook in result.outlooks {
      any theirs in outlook.chances {
        every ours in result.outlooks[result.recommended].chances { theirs.is_at_most(ours) }
      }
    }
  }

  claim if succeeds {
    fraction.is_winner(
      result.recommended,
      result.outlooks.map(outlook => outlook.worst),
      tiebreaks: result.outlooks.map(outlook => outlook.passes),
    )
  }

  outlooks = exam.plans.map(plan => Outlook(exam.groups, pass_chances(exam, plan)))
  recommended = fraction.find_highest(
    outlooks.map(outlook => outlook.worst),
    tiebreaks: outlooks.map(outlook => outlook.passes),
  )
  Comparison { outlooks, recommended }
}

pub fn pass_chances(exam: Exam, plan: Plan) -> List<Fraction> {
  claim if succeeds { result.size == exam.groups.size }

  // Nothing about one group, such as its setback, goes into another's chance.
  claim if succeeds {
    every at, group in exam.groups { result[at] == pass_chance(exam.bank, plan, group) }
  }

  limit.map_in_rounds(exam.groups, group => pass_chance(exam.bank, plan, group))
}
