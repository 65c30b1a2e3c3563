// Lemmas about the sums over a move's weights.

part of moves

proof fn sums_scale(large: [MapEntry<Int, Nat>], small: [MapEntry<Int, Nat>], factor: Int) {
  require large.size == small.size
  require every at in 0..large.size {
    large[at].key == small[at].key and large[at].value.value() == factor * small[at].value.value()
  }

  claim total_of(large) == factor * total_of(small)
  claim every values: Values { worth_of(large, values) == factor * worth_of(small, values) }

  if small.size > 0 {
    sums_scale(large[..large.size - 1], small[..small.size - 1], factor)
  }
}

proof fn worth_of_some(entries: [MapEntry<Int, Nat>], states: Set<Int>) {
  claim every values: Values {
    if every entry in entries {
      values.at(entry.key) == if states.has(entry.key) { values.denominator } else { 0 }
    } {
      worth_of(entries, values)
        == values.denominator
          * entries.sum(entry => if states.has(entry.key) { entry.value.value() } else { 0 })
    }
  }

  if entries.size > 0 { worth_of_some(entries[..entries.size - 1], states) }
}
