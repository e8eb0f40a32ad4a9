// The limits on what a plan may cost, and on how many courses are tried. Memory is reckoned from
// the sizes of the numbers and lists that are held, and never measured, so every machine refuses
// the same plans.
import big { Nat }
import parallel

// For working out one group's chances under one plan. README.md gives this, and `most_at_once`.
pub const max_bytes = 240_000_000

// How many such calculations may be under way, however many cores there are.
const most_at_once = 8

// How many catch-up courses may fit into the hours. README.md gives this too.
pub const max_courses = 200_000

// Working out the plan with this name would go over `max_bytes`.
pub data TooCostly { plan: Text }

pub fn TooCostly.message(self) -> Text {
  "plan '{@plan}' is too costly to work out exactly. It would help to have fewer sections that share "
    + "questions, fewer different rates or marks, or a shorter paper"
}

pub data TooManyCourses { hours: Int }

pub fn TooManyCourses.message(self) -> Text {
  "there are too many courses to compare, as more than {max_courses.with_commas()} fit into "
    + "{@hours.with_noun("hour", "hours")}. Try fewer hours"
}

pub fn check(bytes: Int, plan_name: Str) {
  claim succeeds == (bytes <= max_bytes)

  if bytes > max_bytes { fail TooCostly { plan: plan_name } }
}

// About what a list of numbers takes, with its header and its spare room.
pub fn list_bytes(numbers: Size) -> Int { 64 + 8 * numbers }

pub fn nat_bytes(number: Nat) -> Int { list_bytes(number.limbs.size) }

// Maps items in parallel, where the work on each may come up to the limit on memory.
//
// A failure is only noticed between rounds, so short ones refuse a plan sooner. Longer ones leave
// the cores less time waiting for each other, which matters when the items are many and small.
pub fn map_in_rounds<T: Any, U: Owned, E>(
  items: [T],
  work: pure fn(T) -> U fails E,
  round_size: Size = most_at_once,
) -> List<U> fails E {
  require round_size > 0 or items.is_empty()
  claim if succeeds { result.size == items.size }
  claim if succeeds {
    every at, item in items { work(item) returns value and identical(result[at], value) }
  }

  var results = List<U>()
  while results.size < items.size {
    invariant results.size <= items.size

    // The rounds so far have given each of their items its own result.
    invariant every done in 0..results.size {
      work(items[done]) returns value and identical(results[done], value)
    }

    results.append(map_in_shares(items[results.size..].first_items(round_size), work))
  }

  results
}

// Cuts the items into `most_at_once` shares, each of which is worked through one item at a time.
fn map_in_shares<T: Any, U: Owned, E>(items: [T], work: pure fn(T) -> U fails E) -> List<U>
    fails E {
  claim if succeeds { result.size == items.size }
  claim if succeeds {
    every at, item in items { work(item) returns value and identical(result[at], value) }
  }

  // A few items need no shares, each of which would allocate a list.
  if items.size <= most_at_once { return parallel.map(items, work) }

  shares = parallel.filled_by(most_at_once, share => {
    items[share * items.size / most_at_once..(share + 1) * items.size / most_at_once].map(work)
  })

  // Each share ends where the next begins.
  prove every at, share in shares {
    share.size == (at + 1) * items.size / most_at_once - at * items.size / most_at_once
  }

  var results = List<U>()
  for at, share in take shares {
    invariant results.size == at * items.size / most_at_once
    invariant every done in 0..results.size {
      work(items[done]) returns value and identical(results[done], value)
    }

    results.append(share)
  }

  results
}
