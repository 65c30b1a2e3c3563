#!/bin/sh
# Adds the package to a new project, and releases and runs a program with the kinds of outcome and
# function that the package's own proofs leave out.
set -eu
. test/user_project.sh

cat > src/main.stet <<'STET'
import games/odds { Distribution, Fraction, Outcome, add_ints }

// Some values of this type aren't equal to themselves.
data Length { meters: F64 }

Length is Outcome {
  fn is_before(self, other: Self) -> Bool { @meters < other.meters }
}

// Equal values of these three needn't be identical.
data Faces { seen: Set<Int> }

Faces is Outcome {
  fn is_before(self, other: Self) -> Bool { @seen.keys().sorted() < other.seen.keys().sorted() }
}

data Bag { counts: Map<Text, Bool> }

fn Bag.pairs(self) -> List<(Text, Bool)> { @counts.map((name, is_in) => (name, is_in)).sorted() }

Bag is Outcome {
  fn is_before(self, other: Self) -> Bool { @pairs() < other.pairs() }
}

type Hand { cards: List<Int> }

Hand is Equal {
  fn equals(self, other: Self) -> Bool { @cards.sorted() == other.cards.sorted() }
}

Hand is Outcome {
  fn is_before(self, other: Self) -> Bool { @cards.sorted() < other.cards.sorted() }
}

// This ordering ties, though not between any cards that are drawn here.
data Card { rank: Int, suit: Char }

Card is Outcome {
  fn is_before(self, other: Self) -> Bool { @rank < other.rank }
}

fn main() {
  coin = Distribution.uniform([1, 2])
  show(coin.combine(coin, (a, b) => Length { meters: F64(a + b) / 2.0 }))
  show(coin.combine(coin, (a, b) => Faces { seen: Set.of([a, b]) }))
  show(coin.chain(a => coin.map(b => Bag { counts: Map.of([a, b], n => ("{n}", true)) })))
  show(coin.sum_of(2, Hand { cards: [] }, (hand, n) => Hand { cards: hand.cards + [n] }))
  show(coin.chain(a => coin.map(b => Card { rank: a + b, suit: 'H' })))
  show(coin.sum_of(2, 0, add_ints).map(n => Fraction(n, 4)))
  show(
    Distribution.certain(Length { meters: 0.0 }).endings(
      walked => walked.meters > 0.0,
      _ => coin.combine(coin, (a, b) => Length { meters: F64(a + b) }),
      1,
    ) catch _ { panic("play ends") }
  )

  // Collecting all three faces comes back to equal states whose keys are in another order.
  collected = Distribution.certain(Faces { seen: Set() })
  length = collected.mean_total(
    faces => faces.seen.size == 3,
    faces => Distribution.uniform([1, 2, 3]).map(n => Faces { seen: Set.of([n]).union(faces.seen) }),
    _ => 1,
    7,
  )
  if length != Fraction(11, 2) { panic("the mean length is wrong") }

  sighting = Distribution<Faces?>.uniform([none, Faces { seen: Set.of([1]) }])
  if sighting.as_listed_percentages(0) != `{none: 50%, some(Faces { seen: Set { 1 } }): 50%}` {
    panic("the optionals read wrongly")
  }

  // This function has an effect.
  show(coin.sum_of(2, 0, (a, b) => {
    Log.line("adding")
    a + b
  }))
}

fn show<T: Outcome>(odds: Distribution<T>) {
  same = odds.given(value => odds.probability(other => other == value) != Fraction(0))
  Console.print("{same.probabilities().map(pair => pair.1)}")
}
STET

stet release
yes '[1/4, 1/2, 1/4]' | head -n 8 > "$work/expected"
out/main | diff "$work/expected" -
