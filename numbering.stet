// Gives each distinct outcome a number, using only `==` and its ordering.

import ./outcome { Outcome, is_totally_ordered, tie_message }

// An outcome's number is its position in `outcomes`. Each is also in one of the runs, which are
// sorted. Their sizes are distinct powers of two, so there are few to search, and adding an outcome
// seldom has to sort a long one.
pub type Numbering<T: Outcome> {
  pub readonly outcomes: List<T> = [],
  runs: List<List<Numbered<T>>> = [],
}
  claim every run in @runs { is_run(run, @outcomes) }
  claim every number in 0..@outcomes.size {
    any run in @runs { has_number(run, number) }
  }
  claim if is_totally_ordered<T>() { are_distinct(@outcomes) }

data Numbered<T: Outcome> { outcome: T, number: Int }

pub fn Numbering.new() -> Numbering<T> {
  claim result.outcomes.is_empty()

  Numbering {}
}

pub fn Numbering.outcome_of(self, number: Int) -> read T {
  @outcomes.get(number) else panic("a number comes from `number_of`")
}

// Returns an outcome's number, and gives it the next one if it's new.
pub fn Numbering.number_of(edit self, value: T) -> Int {
  claim 0 <= result < @outcomes.size and @outcomes[result] == value
  claim identical(@outcomes, old @outcomes) or identical(@outcomes, old @outcomes + [value])

  @find(value) else @add(value)
}

fn Numbering.find(self, wanted: T) -> Int? {
  claim if result is some(number) { 0 <= number < @outcomes.size and @outcomes[number] == wanted }
  claim if result is none and is_totally_ordered<T>() { not @outcomes.has(wanted) }

  for done, run in @runs {
    invariant if is_totally_ordered<T>() {
      every searched in @runs[..done] {
        every listed in searched { listed.outcome != wanted }
      }
    }

    at = run.partition_point(listed => comes_first(listed.outcome, wanted))
    prove at == 0 or run[at - 1].outcome.is_before(wanted)
    prove if is_totally_ordered<T>() {
      every i in 0..at { run[i].outcome != wanted }
    }

    prove if is_totally_ordered<T>() and at < run.size and wanted.is_before(run[at].outcome) {
      every i in at..run.size { run[i].outcome != wanted }
    }

    next = run.get(at) else continue
    if next.outcome == wanted { return next.number }
    if not comes_first(wanted, next.outcome) { panic(tie_message) }
  }

  none
}

fn Numbering.add(edit self, value: T) -> Int {
  proved require not is_totally_ordered<T>() or not @outcomes.has(value)
  claim result == old @outcomes.size, identical(@outcomes, old @outcomes + [value])

  number = @outcomes.size
  @outcomes.push(value)
  var run: List<Numbered<T>> = [Numbered { outcome: value, number }]
  while @runs.last()?.size == run.size {
    invariant every other in @runs { is_run(other, @outcomes) }
    invariant are_numbered(run, @outcomes)
    invariant every listed in 0..=number {
      has_number(run, listed) or any other in @runs { has_number(other, listed) }
    }

    run = (@runs.pop() else panic("there's a last run")) + run
  }

  spec unsorted = run
  prove if is_totally_ordered<T>() {
    is_strict_weak_order(run, (a, b) => a.outcome.is_before(b.outcome))
  }

  run.sort_with((a, b) => a.outcome.is_before(b.outcome))
  prove is_run(run, @outcomes)
  prove every listed in unsorted { has_number(run, listed.number) }
  @runs.push(run)
  number
}

// Asking both ways lets an ordering that works as `<=` does find an equal outcome.
fn comes_first<T: Outcome>(a: T, b: T) -> Bool { a.is_before(b) and not b.is_before(a) }

// The claims are written in terms of these definitions, which are never compiled.

pub spec fn are_distinct<T: Outcome>(outcomes: [T]) -> Bool {
  every j in 0..outcomes.size {
    every i in 0..j { outcomes[i] != outcomes[j] }
  }
}

spec fn are_numbered<T: Outcome>(run: [Numbered<T>], outcomes: [T]) -> Bool {
  every listed in run {
    0 <= listed.number < outcomes.size and identical(listed.outcome, outcomes[listed.number])
  }
}

spec fn is_run<T: Outcome>(run: [Numbered<T>], outcomes: [T]) -> Bool {
  are_numbered(run, outcomes)
    and (not is_totally_ordered<T>() or every j in 0..run.size {
      every i in 0..j { not run[j].outcome.is_before(run[i].outcome) }
    })
}

spec fn has_number<T: Outcome>(run: [Numbered<T>], number: Int) -> Bool {
  any listed in run { listed.number == number }
}
