// The proof that a dictionary's order works as `<` does.

import ../outcome { Outcome, is_earlier_word, is_totally_ordered }

pub proof fn words_are_ordered<T: Outcome>(a: [T], b: [T], c: [T]) {
  require is_totally_ordered<T>()
  claim not is_earlier_word(a, a)
  claim a == b or is_earlier_word(a, b) or is_earlier_word(b, a)
  claim if is_earlier_word(a, b) and is_earlier_word(b, c) { is_earlier_word(a, c) }

  if a.size > 0 and b.size > 0 and c.size > 0 { words_are_ordered(a[1..], b[1..], c[1..]) }
}
