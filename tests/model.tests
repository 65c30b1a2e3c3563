// A slow, plain model of a distribution, which shares no code with the package. It's a bag of
// equally likely tickets, in which an outcome's weight is the number of tickets that name it.

import big { Nat }
import odds { Distribution, Outcome }

// There are few outcomes and small weights, so that outcomes repeat and weights share factors.
pub type Face = Int where -2 <= it <= 3
pub type Weight = Int where 0 <= it <= 4

// The first outcome has a weight of at least 1, so that something is possible.
pub data Recipe { first: Face, extra_weight: Weight, others: [(Face, Weight); 3] }

pub fn Recipe.pairs(self) -> List<(Int, Int)> {
  var pairs: List<(Int, Int)> = [(@first, @extra_weight + 1)]
  for (face, weight) in @others { pairs.push((face, weight)) }
  pairs
}

pub fn Recipe.distribution(self) -> Distribution<Int> {
  Distribution.weighted(@pairs()) catch _ { panic("a recipe has a positive weight") }
}

pub fn Recipe.tickets(self) -> List<Int> {
  @pairs().flat_map(((face, weight)) => List.filled(weight, face))
}

// Whether a distribution has just the tickets' outcomes, in order, with their counts in lowest
// terms.
pub fn has_odds_of(distribution: Distribution<Int>, tickets: [Int]) -> Bool {
  runs = tickets.sorted().chunks_by(ticket => ticket).map(run => (run[0], run.size))
  var common = 0
  for (_, count) in runs { common = common.gcd(count) }

  expected = runs.map(((value, count)) => (value, Nat.from_u64(u64(count / common))))
  distribution.entries.map(entry => (entry.outcome, entry.weight)) == expected
    and distribution.total == Nat.from_u64(u64(tickets.size / common))
}

// The same for any type of outcome. It only uses `==`, so it says nothing of their order.
pub fn has_counts_of<T: Outcome>(distribution: Distribution<T>, tickets: [T]) -> Bool {
  var distinct = List<T>(), common = 0
  for ticket in tickets { distinct.push_unique(ticket) }
  for value in distinct {
    common = common.gcd(tickets.count(ticket => ticket == value))
  }

  listed = distribution.entries.map(entry => (entry.outcome, entry.weight))
  listed.size == distinct.size
    and distribution.total == Nat.from_u64(u64(tickets.size / common))
    and distinct.all(value => {
      listed.has((value, Nat.from_u64(u64(tickets.count(ticket => ticket == value) / common))))
    })
}

// A function from faces to anything, as a table, so that tests can generate it.
pub fn lookup<T: Copy>(table: [T], face: Int) -> T { table[face + 2] }

// Returns a ticket for each way to draw from one bag and then from the bag that it chooses. Each
// second bag is repeated until they're all the same size.
pub fn chained_tickets(first: [Int], second: fn(Int) -> List<Int>) -> List<Int> {
  bags = first.map(second)
  var size = 1
  for bag in bags { size = size / size.gcd(bag.size) * bag.size }
  bags.flat_map(bag => List.filled_by(size, at => bag[at % bag.size]))
}

pub fn die(sides: Int) -> Distribution<Int> {
  Distribution.uniform(List.filled_by(sides, at => at + 1))
}

// Two of these often have the same outcomes, and differ only in their weights.
pub data Coin { heads: Weight, tails: Weight } where heads + tails > 0

pub fn Coin.distribution(self) -> Distribution<Bool> {
  Distribution.weighted([(false, Int(@heads)), (true, Int(@tails))]) catch _ {
    panic("a coin has a positive weight")
  }
}
