// The questions that no paper of a plan can contain.
import ./counting { demands_of, papers_without_repeats, ways }
import ./exam { Question, Section }

// How many of those papers have the question at `id` in the bank.
spec fn papers_with(id: Int, bank: [Question], sections: [Section]) -> Int {
  papers_without_repeats(bank, sections)
    - ways(bank.size, counting.without(id, demands_of(bank, sections)))
}

pub fn questions(bank: [Question], sections: [Section]) -> List<Question> {
  // It lists just the questions that no paper can contain.
  claim every question in result { bank.has(question) }
  claim every id, question in bank {
    if papers_without_repeats(bank, sections) > 0 {
      result.has(question) == (papers_with(id, bank, sections) == 0)
    }
  } by {
    counting.a_wanted_question_is_on_some_paper(bank.size, demands_of(bank, sections), id)
  }

  bank.filter(question => not sections.any(section => section.can_draw(question)))
}
