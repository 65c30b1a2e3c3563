// Gives each distinct outcome a number, using only `==` and its ordering.

import ./outcome { Outcome }

// An outcome's number is its position in `outcomes`. Each number is also in one of the runs, which
// are sorted by outcome. Their sizes are distinct powers of two, so there are few to search, and
// adding an outcome seldom has to sort a long one.
pub type Numbering<T: Outcome> { pub readonly outcomes: List<T> = [], runs: List<List<Int>> = [] }

pub fn Numbering.new() -> Numbering<T> {
  claim result.outcomes.is_empty()

  Numbering {}
}

pub fn Numbering.outcome_of(self, number: Int) -> read T { numbered(@outcomes, number) }

// Returns an outcome's number, or none if it hasn't been added.
pub fn Numbering.find(self, wanted: T) -> Int? {
  claim if result is some(number) { 0 <= number < @outcomes.size and @outcomes[number] == wanted }

  for run in @runs {
    at = run.partition_point(number => comes_first(@outcome_of(number), wanted))
    number = run.get(at) else continue
    if @outcome_of(number) == wanted { return number }
    if not comes_first(wanted, @outcome_of(number)) {
      panic("is_before has to put one of any two unequal outcomes first")
    }
  }

  none
}

// Gives the next number to an outcome that `find` didn't find.
pub fn Numbering.add(edit self, take value: T) -> Int {
  claim result == old @outcomes.size, identical(@outcomes, old @outcomes + [old value])

  number = @outcomes.size
  @outcomes.push(value)
  var run: List<Int> = [number]
  while @runs.last()?.size == run.size {
    run = (@runs.pop() else panic("there's a last run")) + run
  }

  run.sort_with((a, b) => numbered(@outcomes, a).is_before(numbered(@outcomes, b)))
  @runs.push(run)
  number
}

fn numbered<T: Outcome>(outcomes: [T], number: Int) -> read T {
  outcomes.get(number) else panic("a number comes from `add`")
}

// Asking both ways lets an ordering that works as `<=` does find an equal outcome.
fn comes_first<T: Outcome>(a: T, b: T) -> Bool { a.is_before(b) and not b.is_before(a) }
