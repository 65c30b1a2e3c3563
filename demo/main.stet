// A program that uses the package, once for a board game and once for a lesson in genetics.

import odds { Distribution, Outcome, add_ints }

const armor = 8

fn balance_an_attack() {
  // The attack die says how many dice of damage to roll. Two faces say 0, three 2, and one 3.
  attack_die = Distribution<Size>.weighted([(0, 2), (2, 3), (3, 1)])
  die = Distribution.uniform([1, 2, 3, 4, 5, 6])
  damage = attack_die.chain(count => die.sum_of(count, 0, add_ints))
  wounds = damage.map(points => max(points - armor, 0))
  Console.print("An attack wounds with chance {wounds.probability(n => n > 0)}.")
  Console.print("It makes {wounds.expectation(n => n)} wounds on average.")
}

// A type of your own needs an ordering in order to be an outcome.
type Allele = healthy | faulty

Allele is Outcome {
  fn is_before(self, other: Self) -> Bool { Int(self) < Int(other) }
}

type Genotype = (Allele, Allele)

const carrier: Genotype = (:healthy, :faulty)

fn child_of(mother: Genotype, father: Genotype) -> Distribution<Genotype> {
  egg = Distribution.uniform([mother.0, mother.1])
  sperm = Distribution.uniform([father.0, father.1])

  // Putting the alleles in order makes (faulty, healthy) merge with (healthy, faulty).
  egg.combine(sperm, (a, b) => if b.is_before(a) { (b, a) } else { (a, b) })
}

fn is_affected(genotype: Genotype) -> Bool { genotype == (:faulty, :faulty) }

fn trace_a_recessive_trait() {
  daughter = child_of(carrier, carrier).given(genotype => not is_affected(genotype))
  Console.print("An unaffected daughter of two carriers is {daughter}.")

  grandchild = daughter.chain(mother => child_of(mother, carrier))
  Console.print(
    "Her child with a carrier is affected with chance {grandchild.probability(is_affected)}."
  )
}

fn main() {
  balance_an_attack()
  trace_a_recessive_trait()
}
