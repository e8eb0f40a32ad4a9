// What it means to count papers without repeats. Only claims use this, so it's never run.
import ./exam { Question, Section }

part proofs/counting

// How many ways there are to pick `count` different items. The last is either left or picked.
pub spec fn binomial(items: Int, count: Int) -> Int {
  decreases max(items, 0)
  claim result >= 0
  claim if items >= 0 { (result > 0) == (0 <= count <= items) }

  if items <= 0 { return Int(count == 0) }
  binomial(items - 1, count) + binomial(items - 1, count - 1)
}

// What a section asks for: `wanted` questions, from those that are marked by their bank positions.
pub spec data Demand { wanted: Int, candidates: List<Bool> }

pub spec fn Demand.accepts(self, id: Int) -> Bool { 0 <= id < @candidates.size and @candidates[id] }

pub spec fn after_giving(demands: [Demand], taker: Int) -> [Demand] {
  require 0 <= taker < demands.size

  demands.with_item_at(taker, Demand { ..demands[taker], wanted: demands[taker].wanted - 1 })
}

// How many papers meet every demand exactly, from the bank's first `questions` questions. Each
// question is either left out or given to one section, so none of these papers repeats one.
pub spec fn ways(questions: Int, demands: [Demand]) -> Int {
  opaque

  decreases (max(questions, 0), 0)

  if questions <= 0 {
    return Int(every demand in demands { demand.wanted == 0 })
  }

  last = questions - 1
  ways(last, demands) + range_list(0, demands.size).sum(taker => ways_giving(last, demands, taker))
}

// How many of them give question `id` to the section at `taker`, and use no later question.
spec fn ways_giving(id: Int, demands: [Demand], taker: Int) -> Int {
  decreases (max(id, 0), 1)

  if 0 <= taker < demands.size and demands[taker].accepts(id) {
    ways(id, after_giving(demands, taker))
  } else {
    0
  }
}

// The same demands, for papers that don't have question `id`.
pub spec fn without(id: Int, demands: [Demand]) -> [Demand] {
  demands.map(demand => Demand {
    ..demand,
    candidates: range_list(0, demand.candidates.size).map(at => at != id and demand.accepts(at)),
  })
}

spec fn demand_of(bank: [Question], section: Section) -> Demand {
  Demand { wanted: section.draw, candidates: bank.map(question => section.suits(question)) }
}

pub spec fn demands_of(bank: [Question], sections: [Section]) -> [Demand] {
  sections.map(section => demand_of(bank, section))
}

// How many ways there are to fill the sections from the bank, using no question twice.
pub spec fn papers_without_repeats(bank: [Question], sections: [Section]) -> Int {
  ways(bank.size, demands_of(bank, sections))
}

pub spec fn answers_in(sections: [Section]) -> Int {
  claim result >= 0

  sections.sum(section => section.answer)
}

// A check on `ways`. If papers could repeat a question, they could be larger than the
// bank.
pub proof fn no_paper_outgrows_the_bank(questions: Int, demands: [Demand]) {
  require 0 <= questions < demands.sum(demand => demand.wanted)
  decreases questions
  claim ways(questions, demands) == 0

  if questions == 0 { return }
  id = questions - 1
  prove every at in 0..demands.size { ways_giving(id, demands, at) == 0 } by {
    no_paper_outgrows_the_bank(id, after_giving(demands, at))
  }

  no_paper_outgrows_the_bank(id, demands)
}
