import big { Nat }
import odds { Distribution, Fraction }
import ./model { Face, Recipe, chained_tickets, die, has_odds_of, lookup }

test "mapping merges outcomes, and may change their type" {
  expect die(6).map(n => n > 4) == Distribution.weighted([(false, 2), (true, 1)])
  expect die(6).map(_ => "any") == Distribution.certain("any")
}

test "mapping is the same as rewriting each ticket" (recipe: Recipe, table: [Face; 6]) {
  mapped = recipe.distribution().map(face => Int(lookup(table, face)))
  expect has_odds_of(mapped, recipe.tickets().map(face => Int(lookup(table, face))))
}

test "a branch counts by its chance, and not by how many outcomes it has" {
  expect "{die(3).chain(die)}" == "\{1: 11/18, 2: 5/18, 3: 1/9}"
}

test "chaining is the same as drawing tickets twice" (recipe: Recipe, table: [Recipe; 6]) {
  chained = recipe.distribution().chain(face => lookup(table, face).distribution())
  tickets = chained_tickets(recipe.tickets(), face => lookup(table, face).tickets())
  expect has_odds_of(chained, tickets)
}

test "chaining from a certain outcome adds nothing" (start: Face, table: [Recipe; 6]) {
  chained = Distribution<Int>.certain(start).chain(face => lookup(table, face).distribution())
  expect chained == lookup(table, start).distribution()
}

test "chaining into a certain outcome adds nothing" (recipe: Recipe) {
  expect recipe.distribution().chain(face => Distribution.certain(face)) == recipe.distribution()
}

test "regrouping a chain changes nothing" (recipe: Recipe, first: [Recipe; 6], then: [Recipe; 6]) {
  start = recipe.distribution()
  left =
    start.chain(a => lookup(first, a).distribution()).chain(b => lookup(then, b).distribution())
  right =
    start.chain(a => lookup(first, a).distribution().chain(b => lookup(then, b).distribution()))
  expect left == right
}

test "a chain is a map to distributions, and then a draw from those" (
  recipe: Recipe,
  table: [Recipe; 6],
) {
  nested = recipe.distribution().map(face => lookup(table, face).distribution())
  chained = recipe.distribution().chain(face => lookup(table, face).distribution())
  expect nested.chain(inner => inner) == chained
}

test "distributions merge as outcomes only if they have the same odds" {
  loaded = Distribution.weighted([(1, 2), (2, 1)])
  picked = Distribution.uniform([die(2), loaded, die(4).map(n => n % 2 + 1)])
  expect picked == Distribution.weighted([(loaded, 1), (die(2), 2)])
}

test "a long chain whose odds stay simple keeps small weights" {
  var position = Distribution.certain(0)
  for _ in 0..200 {
    position = position.chain(at => die(6).map(step => (at + step) % 3))
  }

  expect position.total == Nat.from_u64(3)
}

test "a long chain whose weights keep growing is exact" {
  var is_alive = Distribution.certain(true)
  for _ in 0..200 {
    is_alive = is_alive.chain(alive => die(6).map(roll => alive and roll > 1))
  }

  survival = Fraction.of_big(Nat.from_u64(5).pow(200).to_integer(), Nat.from_u64(6).pow(200))
  expect is_alive.probability(alive => alive) == survival
}
