// The move from the start to wherever play has got, as states are taken out.

import ./moves { Move, Values, the_start }

// This move may pass through every state, so it can't afford a gcd of its weights each time.
// `reduced_bits` is the length of its total when it was last reduced.
pub type Front { move: Move, reduced_bits: Int = 0 }

pub fn Front.new(take start: Move) -> Front {
  claim every target: Int { result.has(target) == (old start).weights.has(target) }
  claim every values: Values {
    if (old start).balances(the_start, values) { result.balances(values) }
  }

  Front { move: start }
}

// Wherever play would stop at `state`, makes it carry on with `onward`.
pub fn Front.pass_through(edit self, state: Int, onward: Move) {
  claim every values: Values {
    if (old self).balances(values) and onward.balances(state, values) { @balances(values) }
  }

  claim every target: Int {
    @has(target)
      == (target != state and (old self).has(target)
        or (old self).has(state) and onward.weights.has(target))
  }

  if @move.carry_on(state, onward).to_u64() == 1 { return }

  // Waiting until the length has doubled takes few gcds, and still keeps weights that cancel short.
  if @move.total().bit_length() / 2 >= @reduced_bits {
    @move.reduce()
    @reduced_bits = @move.total().bit_length()
  }
}

pub fn Front.into_move(take self) -> Move {
  claim every target: Int { result.weights.has(target) == (old self).has(target) }
  claim every values: Values {
    if (old self).balances(values) { result.balances(the_start, values) }
  }

  @move.reduce()
  @move
}

// The claims are written in terms of these definitions, which are never compiled.

pub spec fn Front.has(self, target: Int) -> Bool { @move.weights.has(target) }

pub spec fn Front.balances(self, values: Values) -> Bool { @move.balances(the_start, values) }
