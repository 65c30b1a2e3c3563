// The proof that a sum of Ints overflows only if drawing one outcome every time would.

part of proved

// The prover only sees that a call and a lemma are about the same `all_series` if both are given
// the addition at the same types, and a lemma's own Ints have no limit. So this takes `add_ints` as
// `sum_of` does, and the lemmas take the Ints as a type N, along with the `worth` of each.
fn checked_sum<E>(
  draw: Distribution<Int>,
  count: Size,
  zero: Int,
  add: fn(Int, Int) -> Int fails E,
) -> Distribution<Int> fails E {
  proved require is_addition<Int, E>(add, n => n)
  claim succeeds == every entry in draw.entries { fits_int(zero + count * entry.outcome) }

  proof extremes_decide_overflow(draw.entries, count, zero, add, n => n)
  draw.sum_of(count, zero, add)
}

spec fn is_addition<N: Outcome, E>(add: fn(N, N) -> N fails E, worth: fn(N) -> Int) -> Bool {
  every a: N, b: N {
    if fits_int(worth(a) + worth(b)) {
      add(a, b) returns sum and worth(sum) == worth(a) + worth(b)
    } else {
      add(a, b) fails
    }
  }
}

spec fn never_overflows<N: Outcome, E>(
  draws: [Entry<N>],
  count: Int,
  zero: N,
  add: fn(N, N) -> N fails E,
) -> Bool {
  every done in 0..count {
    odds.can_add(odds.all_series(draws, done, zero, add), draws, add)
  }
}

proof fn extremes_decide_overflow<N: Outcome, E>(
  draws: [Entry<N>],
  count: Int,
  zero: N,
  add: fn(N, N) -> N fails E,
  worth: fn(N) -> Int,
) {
  require is_addition(add, worth), count >= 0, fits_int(worth(zero)), draws.size > 0
  claim never_overflows(draws, count, zero, add)
    == every draw in draws { fits_int(worth(zero) + count * worth(draw.outcome)) }

  if never_overflows(draws, count, zero, add) {
    prove every draw in draws { fits_int(worth(zero) + count * worth(draw.outcome)) } by {
      repeating_is_a_series(draws, count, zero, add, worth, draw)
    }
  }

  if draws.min_by(draw => worth(draw.outcome)) is some(least)
      and draws.max_by(draw => worth(draw.outcome)) is some(most) {
    if fits_int(worth(zero) + count * worth(least.outcome))
        and fits_int(worth(zero) + count * worth(most.outcome)) {
      prove every done in 0..count {
        odds.can_add(odds.all_series(draws, done, zero, add), draws, add)
      } by {
        sums_are_between(draws, done, zero, add, worth, worth(least.outcome), worth(most.outcome))
      }
    }
  }
}

proof fn repeating_is_a_series<N: Outcome, E>(
  draws: [Entry<N>],
  count: Int,
  zero: N,
  add: fn(N, N) -> N fails E,
  worth: fn(N) -> Int,
  draw: Entry<N>,
) {
  require is_addition(add, worth),
    count >= 0,
    fits_int(worth(zero)),
    draws.has(draw),
    never_overflows(draws, count, zero, add)
  decreases count
  claim any series in odds.all_series(draws, count, zero, add) {
    worth(series.sum) == worth(zero) + count * worth(draw.outcome)
  }

  if count > 0 {
    repeating_is_a_series(draws, count - 1, zero, add, worth, draw)
    shorter = odds.all_series(draws, count - 1, zero, add)
    prove odds.can_add(shorter, draws, add)
    if shorter.first_where(
      series => worth(series.sum) == worth(zero) + (count - 1) * worth(draw.outcome)
    ) is some(last) {
      prove add(last.sum, draw.outcome) returns sum
        and worth(sum) == worth(zero) + count * worth(draw.outcome)
      prove any series in odds.continued(last, draws, add) {
        worth(series.sum) == worth(zero) + count * worth(draw.outcome)
      }
    }
  }
}

proof fn sums_are_between<N: Outcome, E>(
  draws: [Entry<N>],
  count: Int,
  zero: N,
  add: fn(N, N) -> N fails E,
  worth: fn(N) -> Int,
  least: Int,
  most: Int,
) {
  require is_addition(add, worth),
    count >= 0,
    fits_int(worth(zero)),
    every draw in draws { least <= worth(draw.outcome) <= most }
  decreases count
  claim every series in odds.all_series(draws, count, zero, add) {
    worth(zero) + count * least <= worth(series.sum) <= worth(zero) + count * most
  }

  if count > 0 {
    sums_are_between(draws, count - 1, zero, add, worth, least, most)
  }
}
