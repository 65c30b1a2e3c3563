import big { Integer, Nat }
import odds { Distribution, Fraction, Listable, Outcome, add_ints }
import ./model { Recipe, die, lookup }

test "a mean reads as a decimal" {
  expect Fraction(7, 2).as_decimal(1) == "3.5"
  expect Fraction(7, 2).as_decimal(3) == "3.500"
  expect Fraction(-3, 4).as_decimal(2) == "-0.75"
  expect Fraction(1, 200).as_decimal(3) == "0.005"
  expect Fraction(0).as_decimal(2) == "0.00"
  expect Fraction(250_000).as_decimal(0) == "250000"
}

test "a chance reads as a percentage" {
  expect Fraction(369, 625).as_percentage(2) == "59.04%"
  expect Fraction(19, 32).as_percentage(3) == "59.375%"
  expect Fraction(1).as_percentage(0) == "100%"
  expect Fraction(0).as_percentage(1) == "0.0%"
  expect Fraction(7, 2).as_percentage(0) == "350%"
  expect Fraction(-1, 8).as_percentage(1) == "-12.5%"
}

test "a large number keeps all of its digits" {
  large = Fraction.of_big(Integer.from_int(Int.max_value()).mul_int(3), Nat.from_u64(2))
  expect "{large}" == "27670116110564327421/2"
  expect large.as_decimal(1) == "13835058055282163710.5"
  expect large.as_percentage(0) == "1383505805528216371050%"
}

test "a tiny chance can be read to its last place" {
  heads = Distribution.uniform([0, 1]).sum_of(70, 0, add_ints)
  expect heads.probability(count => count == 70).as_decimal(70)
    == "0.0000000000000000000008470329472543003390683225006796419620513916015625"
}

test "a decimal that doesn't fit its places has its true digits, and a mark" {
  expect Fraction(1, 3).as_decimal(2) == "0.33..."
  expect Fraction(33, 100).as_decimal(2) == "0.33"
  expect Fraction(2, 3).as_decimal(2) == "0.66..."
  expect Fraction(-2, 3).as_decimal(2) == "-0.66..."
  expect Fraction(9999, 1000).as_decimal(2) == "9.99..."
  expect Fraction(-9999, 1000).as_decimal(2) == "-9.99..."
  expect [-5, -1, 1, 3, 5, 7].map(n => Fraction(n, 2).as_decimal(0))
    == ["-2...", "-0...", "0...", "1...", "2...", "3..."]
}

test "a percentage has its mark before the %" {
  expect Fraction(19, 32).as_percentage(2) == "59.37...%"
  expect Fraction(5, 54).as_percentage(2) == "9.25...%"
  expect Fraction(1, 8).as_percentage(0) == "12...%"
}

test "six sixes don't read as impossible, nor their opposite as certain" {
  expect Fraction(1, 46_656).as_percentage(2) == "0.00...%"
  expect Fraction(1, 46_656).as_percentage(4) == "0.0021...%"
  expect Fraction(46_655, 46_656).as_percentage(2) == "99.99...%"
  expect Fraction(1).as_percentage(2) == "100.00%"
  expect Fraction(1, 1000).as_percentage(0) == "0...%"
  expect Fraction(999, 1000).as_percentage(0) == "99...%"
}

test "a figure is marked however far off its next digit is" {
  whole = Nat.from_u64(10).pow(50)
  just_over = Fraction.of_big(whole.shr(1).to_integer().add_int(1), whole)
  expect just_over.as_decimal(2) == "0.50..."

  just_under = Fraction.of_big(whole.to_integer().sub_int(1), whole.shl(3))
  expect just_under.as_percentage(1) == "12.4...%"
}

test "a negative figure keeps its sign, even if its digits are all zeros" {
  expect Fraction(-1, 1000).as_decimal(2) == "-0.00..."
  expect Fraction(-1, 1000).as_percentage(0) == "-0...%"
}

test "each of a distribution's percentages has a mark if it needs one" {
  expect Distribution.uniform([0, 1]).sum_of(3, 0, add_ints).as_percentages(0)
    == "\{0: 12...%, 1: 37...%, 2: 37...%, 3: 12...%}"
  expect Distribution.weighted([(0, 3), (1, 2), (2, 1)]).as_percentages(1)
    == "\{0: 50.0%, 1: 33.3...%, 2: 16.6...%}"
}

test "a child of two carriers reads as percentages, and still prints as fractions" {
  faulty_alleles = Distribution.uniform([0, 1]).sum_of(2, 0, add_ints)
  expect faulty_alleles.as_percentages(0) == "\{0: 25%, 1: 50%, 2: 25%}"
  expect "{faulty_alleles}" == "\{0: 1/4, 1: 1/2, 2: 1/4}"
}

test "each of a distribution's percentages has the same places" {
  expect die(4).sum_of(2, 0, add_ints).as_percentages(2)
    == "\{2: 6.25%, 3: 12.50%, 4: 18.75%, 5: 25.00%, 6: 18.75%, 7: 12.50%, 8: 6.25%}"
  expect Distribution.certain(5).as_percentages(2) == "\{5: 100.00%}"
}

test "equal chances read alike, and a tiny one is still listed" {
  expect die(3).as_percentages(0) == "\{1: 33...%, 2: 33...%, 3: 33...%}"
  expect Distribution.weighted([(1, 1), (2, 999)]).as_percentages(0) == "\{1: 0...%, 2: 99...%}"
}

test "outcomes that are fractions or distributions print as usual" {
  expect die(2).map(n => Fraction(n, 3)).as_percentages(0) == "\{1/3: 50%, 2/3: 50%}"
  expect Distribution.certain(die(2)).as_percentages(0) == "\{\{1: 1/2, 2: 1/2}: 100%}"
}

test "an attack that may miss reads as percentages, and as fractions" {
  attack = Distribution<Int?>.uniform([none, 3])
  expect attack.as_listed_percentages(0) == "\{none: 50%, some(3): 50%}"
  expect attack.as_listed_fractions() == "\{none: 1/2, some(3): 1/2}"
  expect Distribution<Int?>.weighted([(none, 2), (3, 1)]).as_listed_percentages(1)
    == "\{none: 66.6...%, some(3): 33.3...%}"
}

test "a distribution of optionals can be read when it's an outcome" {
  attack = Distribution<Int?>.uniform([none, 3])
  expect Distribution.certain(attack).as_listed_percentages(0)
    == "\{\{none: 1/2, some(3): 1/2}: 100%}"
}

test "brackets in an outcome stay when it's read" {
  expect Distribution<Text?>.uniform([none, "", "[a]"]).as_listed_fractions()
    == `{none: 1/3, some(""): 1/3, some("[a]"): 1/3}`
  expect Distribution<List<List<Int>>>.uniform([[], [[]], [[1], [2]]]).as_listed_fractions()
    == `{[]: 1/3, [[]]: 1/3, [[1], [2]]: 1/3}`
}

test "each of the package's Listable types prints as its label in one pair of brackets" {
  attack = Distribution<Int?>.uniform([none, 3])
  expect "{attack.entries[1].outcome.in_list()}" == "[some(3)]"
  expect "{[1, 2].list().in_list()}" == "[[1, 2]]"
  expect attack.in_list() == `[{none: 1/2, some(3): 1/2}]`
}

data Weapon { damage: Distribution<Int?> }

Weapon is Outcome {
  fn is_before(self, other: Self) -> Bool { @damage.is_before(other.damage) }
}

Weapon is Listable {
  fn in_list(self) -> Text { @damage.in_list() }
}

test "a user's own type can be given a label" {
  sword = Weapon { damage: Distribution<Int?>.uniform([none, 3]) }
  expect Distribution.certain(sword).as_listed_fractions() == `{{none: 1/2, some(3): 1/2}: 1}`
}

type Places = Int where 0 <= it <= 40

// A slow model, which divides a digit at a time as on paper, and sees whether anything is left.
fn long_division(numerator: Int, denominator: Int, places: Int) -> Text {
  sign = if numerator < 0 { "-" } else { "" }
  point = if places > 0 { "." } else { "" }
  var figure = "{sign}{numerator.abs() / denominator}{point}", left = numerator.abs() % denominator
  for _ in 0..places {
    figure.add_int(left * 10 / denominator)
    left = left * 10 % denominator
  }

  if left == 0 { figure } else { "{figure}..." }
}

fn reads_as_on_paper(numerator: Int, denominator: Int, places: Places) -> Bool {
  fraction = Fraction(numerator, denominator)
  fraction.as_decimal(places) == long_division(numerator, denominator, places)
    and fraction.as_percentage(places) == "{long_division(100 * numerator, denominator, places)}%"
}

test "a fraction reads as long division gives it" (numerator: i32, below: u32, places: Places) {
  expect reads_as_on_paper(numerator, Int(below) + 1, places)
}

test "each small fraction reads as long division gives it, whether or not it fits its places" {
  for numerator in -40..=40 {
    for denominator in 1..=40 {
      for places in 0..=2 { expect reads_as_on_paper(numerator, denominator, places) }
    }
  }
}

test "a distribution reads as the shares of its tickets" (recipe: Recipe, places: Places) {
  tickets = recipe.tickets().sorted()
  shares = tickets.chunks_by(ticket => ticket).map(run => {
    "{run[0]}: {long_division(100 * run.size, tickets.size, places)}%"
  })

  expect recipe.distribution().as_percentages(places) == "\{{shares.join(", ")}}"
}

// Compares both readings with `listed`, which has each item of `probabilities()` as Stet prints it.
fn expect_to_read_as<T: Outcome + Listable of Shown>(odds: Distribution<T>, listed: [Text]) {
  var fractions = List<Text>(), percentages = List<Text>()
  for at, (_, chance) in odds.probabilities() {
    label = listed[at].trim_prefix("(").trim_suffix(", {chance})")
    fractions.push("{label}: {chance}")
    percentages.push("{label}: {chance.as_percentage(2)}")
  }

  expect odds.as_listed_fractions() == "\{{fractions.join(", ")}}"
  expect odds.as_listed_percentages(2) == "\{{percentages.join(", ")}}"
}

// Of the built-in outcomes, Stet won't print an optional or a list of bytes alone.
data Unprintable { text: Text?, nested: Bool???, bytes: List<u8>, mixed: (List<u8>, Char?)? }

test "an outcome that can't be printed alone reads as it does in the list of probabilities" (
  recipe: Recipe,
  values: [Unprintable; 6],
) {
  faces = recipe.distribution()
  texts = faces.map(face => lookup(values, face).text)
  expect_to_read_as(texts, texts.probabilities().map(pair => "{pair}"))
  nested = faces.map(face => lookup(values, face).nested)
  expect_to_read_as(nested, nested.probabilities().map(pair => "{pair}"))
  bytes = faces.map(face => lookup(values, face).bytes)
  expect_to_read_as(bytes, bytes.probabilities().map(pair => "{pair}"))
  mixed = faces.map(face => lookup(values, face).mixed)
  expect_to_read_as(mixed, mixed.probabilities().map(pair => "{pair}"))
}
