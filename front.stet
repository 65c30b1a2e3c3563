// The move from the start to wherever play has got, as states are taken out.

import big { Integer, Nat }
import ./divisors { is_due_for_reducing }
import ./moves { Move, Values, the_start }

// This move may pass through every state, and have most of them as targets. So it can't afford to
// multiply all of its weights each time, or to take their gcd.
pub type Front {
  // The move is `resting` times `scale`, plus `active`. Passing a state only multiplies the last
  // two.
  resting: Move,
  scale: Nat,
  active: Move,
  // How many numbers have been multiplied since the two parts were last joined. An Int would
  // hold this, but as an i128 it needs no proof that it never overflows.
  multiplied: i128 = 0,
  // The length of the total when it was last reduced.
  reduced_bits: Int = 0,
}

// Joining multiplies each resting weight by a long number, so it waits until this many times as
// many others have been multiplied.
const patience = 16

fn no_move() -> Move { Move { weights: Map(), score: Integer.from_int(0) } }

pub fn Front.new(take start: Move) -> Front {
  claim every target: Int { result.has(target) == (old start).weights.has(target) }
  claim every values: Values {
    if (old start).balances(the_start, values) { result.balances(values) }
  }

  Front { resting: start, scale: Nat.from_u64(1), active: no_move() }
}

// Does for the whole front what `Move.pass_through` does for a move.
pub fn Front.pass_through(edit self, state: Int, onward: Move) {
  claim every values: Values {
    if (old self).balances(values) and onward.balances(state, values) { @balances(values) }
  }

  claim every target: Int {
    @has(target)
      == (target != state and (old self).has(target)
        or (old self).has(state) and onward.weights.has(target))
  }

  @wake(state)
  @pass_active_through(state, onward)
  if @multiplied / patience > @resting.weights.size { @join() }
}

// Makes a state's resting weight active.
fn Front.wake(edit self, state: Int) {
  claim @is_like(old self), not @resting.weights.has(state)

  spec before = self
  weight = @resting.weights.swap_remove(state) else return
  prove before.resting.mass() == @resting.mass() + weight.value()
  prove every values: Values {
    before.resting.worth(values) == @resting.worth(values) + weight.value() * values.at(state)
  }

  @active.add_weight(state, weight.mul(@scale))

  // What left the one part has joined the other.
  prove every values: Values { @surplus(values) == before.surplus(values) }
}

// Passes only the active part through a state. The scale grows as that part's total does, so that
// the resting part keeps its share.
fn Front.pass_active_through(edit self, state: Int, onward: Move) {
  claim every values: Values {
    if (old self).balances(values) and onward.balances(state, values) { @balances(values) }
  }

  claim identical(@resting, old @resting)
  claim every target: Int {
    @active.weights.has(target)
      == (target != state and (old @active).weights.has(target)
        or (old @active).weights.has(state) and onward.weights.has(target))
  }

  growth = @active.pass_through_unreduced(state, onward)
  if growth.to_u64() == 1 { return }
  @scale = @scale.mul(growth)
  @multiplied += @active.weights.size
}

// Puts the active weights to rest, so that those which play has left behind cost no more.
fn Front.join(edit self) {
  claim @is_like(old self), @active.weights.is_empty()
  claim every values: Values { @surplus(values) == @resting.surplus(the_start, values) }

  spec before = self
  @resting.multiply(@scale)
  @resting.add_share(replace(edit @active, no_move()), share: Nat.from_u64(1))
  @scale = Nat.from_u64(1)
  @multiplied = 0

  // The one part now does what the two did.
  prove every values: Values {
    @resting.surplus(the_start, values) == before.surplus(values)
  }

  @reduce_if_due()
}

fn Front.reduce_if_due(edit self) {
  if not is_due_for_reducing(@resting.total().bit_length(), @reduced_bits) { return }
  @resting.reduce()
  @reduced_bits = @resting.total().bit_length()
}

pub fn Front.into_move(take self) -> Move {
  claim every target: Int { result.weights.has(target) == (old self).has(target) }
  claim every values: Values {
    if (old self).balances(values) { result.balances(the_start, values) }
  }

  @join()
  @resting.reduce()
  @resting
}

// The claims are written in terms of these definitions, which are never compiled.

pub spec fn Front.has(self, target: Int) -> Bool {
  @resting.weights.has(target) or @active.weights.has(target)
}

pub spec fn Front.balances(self, values: Values) -> Bool { @surplus(values) == 0 }

spec fn Front.surplus(self, values: Values) -> Int {
  @scale.value() * @resting.surplus(the_start, values) + @active.surplus(the_start, values)
}

// Whether this has the same targets as an earlier front, and balances wherever that does.
spec fn Front.is_like(self, earlier: Front) -> Bool {
  (every target: Int { @has(target) == earlier.has(target) }) and every values: Values {
    if earlier.balances(values) { @balances(values) }
  }
}
