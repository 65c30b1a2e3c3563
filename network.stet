// Finds where play stops among numbered states, by taking the others out one at a time. This is
// Gaussian elimination, in a form that never subtracts one weight from another.

import ./moves { Move }

// Play stops at a state that has no move. `sources` has the states whose moves lead to each one.
type Network { moves: Map<Int, Move>, sources: Map<Int, Set<Int>> }

fn Network.new(take moves: Map<Int, Move>) -> Network {
  for state, edit move in moves { move.leave(state) }
  sources = sources_of(moves)
  Network { moves, sources }
}

fn sources_of(moves: Map<Int, Move>) -> Map<Int, Set<Int>> {
  var sources = Map<Int, Set<Int>>()
  for state, move in moves {
    for target, _ in move.weights { sources.get_or_insert(target, Set()).add(state) }
  }

  sources
}

// Returns one move that does what `start` and all the moves after it do. Play has to be able to
// stop from every state.
pub fn play_out(take start: Move, take moves: Map<Int, Move>) -> Move {
  var network = Network(moves)

  // The order doesn't change the answer, but it decides how many targets the moves come to have.
  // A state is queued again whenever its cost may have changed, and its older places are skipped.
  var queue = Heap.of(network.moves.map((state, _) => (network.cost(state), state)), is_cheaper)
  while queue.pop(is_cheaper) is some((cost, state)) {
    if cost != network.cost(state) { continue }
    onward = network.moves.swap_remove(state) else continue
    start.pass_through(state, onward)
    for neighbor in network.bypass(state, onward) {
      if network.moves.has(neighbor) { queue.push((network.cost(neighbor), neighbor), is_cheaper) }
    }
  }

  start
}

fn is_cheaper(a: (F64, Int), b: (F64, Int)) -> Bool { a < b }

// Even a weight of 1 takes a word.
const overhead_bits = 64.0

// About how many bits it would add to other moves to take a state out. It's zero if only the start
// leads there, so a game that never goes back is simply played forward. Counting bits, and not just
// weights, joins a long path in pairs and then pairs of pairs, so that few sums are large.
fn Network.cost(self, state: Int) -> F64 {
  move = @moves.get(state) else return 0.0
  var bits = 0.0
  for _, weight in move.weights { bits += F64(weight.bit_length()) + overhead_bits }
  F64(@sources.get(state)?.size else 0) * bits
}

// Sends every move that led to a state on by `onward`. Returns the states that were next to it.
fn Network.bypass(edit self, state: Int, onward: Move) -> List<Int> {
  sources = @sources.swap_remove(state) else Set()
  for source in sources {
    edit move = @moves.get(source) else panic("a source has a move")
    move.pass_through(state, onward)
    move.leave(source)
  }

  for target, _ in onward.weights {
    edit leading = @sources.get_or_insert(target, Set())
    leading.add_all(sources)
    leading.swap_remove(state)
    leading.swap_remove(target)
  }

  sources.keys() + onward.weights.keys()
}

// Returns the states from which play can never stop.
pub fn trapped_states(moves: Map<Int, Move>) -> Set<Int> {
  sources = sources_of(moves)
  var trapped = Set.of(moves.keys())
  var escapes = sources.keys().filter(state => not moves.has(state))
  while escapes.pop() is some(escape) {
    leading = sources.get(escape) else continue
    for source in leading {
      if trapped.swap_remove(source) { escapes.push(source) }
    }
  }

  trapped
}
