// Finds where play stops among numbered states, by taking the others out one at a time. This is
// Gaussian elimination, in a form that never subtracts one weight from another.

import ./front { Front }
import ./moves { Move, Values, the_start }

// Play stops at a state that has no move. `sources` has the states whose moves lead to each one.
type Network { moves: Map<Int, Move>, sources: Map<Int, Set<Int>> }

fn Network.new(take moves: Map<Int, Move>) -> Network {
  claim result.is_linked(), have_same_states(result.moves, old moves)
  claim every from: Int, to: Int {
    if leads(result.moves, from, to) { leads(old moves, from, to) }
  }

  claim every values: Values {
    if all_balance(old moves, values) { all_balance(result.moves, values) }
  }

  for state, edit move in moves { move.leave(state) }
  sources = sources_of(moves)
  Network { moves, sources }
}

fn sources_of(moves: Map<Int, Move>) -> Map<Int, Set<Int>> {
  claim every from: Int, to: Int { lists(result, from, to) == leads(moves, from, to) }

  var sources = Map<Int, Set<Int>>()
  for state, move in moves {
    invariant every from: Int, to: Int {
      lists(sources, from, to) == (leads(moves, from, to) and not _rest.has(from))
    }

    spec before = sources
    for target, _ in move.weights {
      invariant every from: Int, to: Int {
        lists(sources, from, to)
          == (lists(before, from, to)
            or from == state and move.weights.has(to) and not _rest.has(to))
      }

      sources.get_or_insert(target, Set()).add(state)
    }
  }

  sources
}

// Returns one move that does what `start` and all the moves after it do. Play has to be able to
// stop from every state.
pub fn play_out(take start: Move, take moves: Map<Int, Move>) -> Move {
  claim every target, _ in result.weights {
    is_target(old start, old moves, target) and not (old moves).has(target)
  }

  claim every values: Values {
    if (old start).balances(the_start, values) and all_balance(old moves, values) {
      result.balances(the_start, values)
    }
  }

  spec first = start
  spec given = moves
  var front = Front(start), network = Network(moves)

  // The order doesn't change the answer, but it decides how many targets the moves come to have.
  // A state is queued again whenever its cost may have changed, and its older places are skipped.
  var queue = Heap.of(network.moves.map((state, _) => (network.cost(state), state)), is_cheaper)
  while not network.moves.is_empty() {
    decreases (network.moves.size, queue.size)

    // No move is missed when a state is taken out, so nothing leads there afterward.
    invariant network.is_linked()
    invariant every from: Int, to: Int {
      if leads(network.moves, from, to) { is_target(first, given, to) }
    }

    invariant every to: Int {
      if front.has(to) { is_target(first, given, to) }
    }

    invariant every from: Int, to: Int {
      if leads(network.moves, from, to) and given.has(to) { network.moves.has(to) }
    }

    invariant every to: Int {
      if front.has(to) and given.has(to) { network.moves.has(to) }
    }

    invariant every values: Values {
      if first.balances(the_start, values) and all_balance(given, values) {
        front.balances(values) and all_balance(network.moves, values)
      }
    }

    (cost, state) = queue.pop(is_cheaper) else panic("every state that's left is queued")
    if cost != network.cost(state) { continue }
    spec before = network.moves
    onward = network.moves.swap_remove(state) else continue
    prove every to: Int { onward.weights.has(to) == leads(before, state, to) }
    prove every from: Int, to: Int {
      leads(network.moves, from, to) == (from != state and leads(before, from, to))
    }

    front.pass_through(state, onward)
    for neighbor in network.bypass(state, onward) {
      if network.moves.has(neighbor) { queue.push((network.cost(neighbor), neighbor), is_cheaper) }
    }
  }

  front.into_move()
}

fn is_cheaper(a: (F64, Int), b: (F64, Int)) -> Bool { a < b }

// Even a weight of 1 takes a word.
const overhead_bits = 64.0

// About how many bits it would add to other moves to take a state out. It's zero if only the start
// leads there, so a game that never goes back is simply played forward. Counting bits, and not just
// weights, joins a long path in pairs and then pairs of pairs, so that few sums are large.
fn Network.cost(self, state: Int) -> F64 {
  move = @moves.get(state) else return 0.0
  var bits = 0.0
  for _, weight in move.weights { bits += F64(weight.bit_length()) + overhead_bits }
  F64(@sources.get(state)?.size else 0) * bits
}

// Sends every move that led to a state on by `onward`. Returns the states that were next to it.
fn Network.bypass(edit self, state: Int, onward: Move) -> List<Int> {
  proved require @is_linked(), not @moves.has(state), not onward.weights.has(state)
  claim @is_linked(), have_same_states(@moves, old @moves), @moves.size == old @moves.size
  claim every from: Int, to: Int {
    if leads(@moves, from, to) {
      to != state and (leads(old @moves, from, to) or onward.weights.has(to))
    }
  }

  claim every values: Values {
    if all_balance(old @moves, values) and onward.balances(state, values) {
      all_balance(@moves, values)
    }
  }

  spec before = self
  sources = @sources.swap_remove(state) else Set()
  prove every from: Int {
    if leads(before.moves, from, state) { sources.has(from) }
  }

  for source in sources {
    invariant have_same_states(@moves, before.moves), @moves.size == before.moves.size
    invariant every from: Int, to: Int {
      if leads(@moves, from, to) {
        from != to
          and (to != state or _rest.has(from))
          and (leads(before.moves, from, to) or sources.has(from) and onward.weights.has(to))
      }
    }

    invariant every values: Values {
      if all_balance(before.moves, values) and onward.balances(state, values) {
        all_balance(@moves, values)
      }
    }

    edit move = @moves.get(source) else panic("a source has a move")
    move.pass_through(state, onward)
    move.leave(source)
  }

  for target, _ in onward.weights {
    invariant every from: Int, to: Int {
      if leads(@moves, from, to) and (leads(before.moves, from, to) or not _rest.has(to)) {
        lists(@sources, from, to)
      }
    }

    edit leading = @sources.get_or_insert(target, Set())
    leading.add_all(sources)
    leading.swap_remove(state)
    leading.swap_remove(target)
  }

  sources.keys() + onward.weights.keys()
}

// Returns the states from which play can never stop.
pub fn trapped_states(moves: Map<Int, Move>) -> Set<Int> {
  claim is_trap(moves, result.keys())
  claim every trap: Region {
    if is_trap(moves, trap.states) {
      every state in trap.states { result.has(state) }
    }
  }

  sources = sources_of(moves)
  var trapped = Set.of(moves.keys())
  var escapes = sources.keys().filter(state => not moves.has(state))
  while escapes.pop() is some(escape) {
    decreases trapped.size + escapes.size
    invariant every state in trapped { moves.has(state) }
    invariant every from: Int, to: Int {
      if trapped.has(from) and leads(moves, from, to) { trapped.has(to) or escapes.has(to) }
    }

    invariant every state in escapes { not trapped.has(state) }
    invariant every trap: Region {
      if is_trap(moves, trap.states) {
        every state in trap.states { trapped.has(state) }
      }
    }

    leading = sources.get(escape) else continue
    spec left = trapped.size + escapes.size
    for source in leading {
      invariant trapped.size + escapes.size == left
      invariant every state in trapped { moves.has(state) }
      invariant every from: Int, to: Int {
        if trapped.has(from) and leads(moves, from, to) {
          trapped.has(to) or escapes.has(to) or to == escape and _rest.has(from)
        }
      }

      invariant not trapped.has(escape), every state in escapes { not trapped.has(state) }
      invariant every trap: Region {
        if is_trap(moves, trap.states) {
          every state in trap.states { trapped.has(state) }
        }
      }

      prove leads(moves, source, escape)
      if trapped.swap_remove(source) { escapes.push(source) }
    }
  }

  trapped
}

// The claims are written in terms of these definitions, which are never compiled.

pub spec fn leads(moves: Map<Int, Move>, from: Int, to: Int) -> Bool {
  moves.get(from) is some(move) and move.weights.has(to)
}

pub spec fn is_target(start: Move, moves: Map<Int, Move>, state: Int) -> Bool {
  start.weights.has(state) or any from: Int { leads(moves, from, state) }
}

// Some numbered states, with no limit on how many.
pub spec data Region { states: List<Int> }

// Whether each of some states has a move, and none of those leads anywhere else.
pub spec fn is_trap(moves: Map<Int, Move>, states: [Int]) -> Bool {
  (every state in states { moves.has(state) }) and every from: Int, to: Int {
    if states.has(from) and leads(moves, from, to) { states.has(to) }
  }
}

pub spec fn all_balance(moves: Map<Int, Move>, values: Values) -> Bool {
  every state, move in moves { move.balances(state, values) }
}

spec fn lists(sources: Map<Int, Set<Int>>, from: Int, to: Int) -> Bool {
  sources.get(to) is some(leading) and leading.has(from)
}

// Whether no move stays where it is, and `sources` misses none.
spec fn Network.is_linked(self) -> Bool {
  every from: Int, to: Int {
    if leads(@moves, from, to) { from != to and lists(@sources, from, to) }
  }
}

spec fn have_same_states(a: Map<Int, Move>, b: Map<Int, Move>) -> Bool {
  every state: Int { a.has(state) == b.has(state) }
}
