// Which plants can cross, and the pollen that the bees carry between them.
import random { Rng }
import ./genes { Genome, Trait }
import ./plants { Plant, PlotNumber }

// A net keeps the bees out, and what flowers under it has to be pollinated by hand.
const seeds_in_the_open = 4
const seeds_under_a_net = 3

// How much pollen arrives from a plant that's this many plots away.
table drift(distance: Int) -> Int {
  0    => 20
  1    => 3
  2    => 1
  else => 0
}

pub spec fn flowers_on(plant: Plant, day: Int) -> Bool {
  plant.is_flowering and plant.could_flower_on(day)
}

// The rule in the spec's words: their flowering overlaps, and no net separates them. A net covers
// one whole plot.
pub spec fn may_cross(a: Plant, b: Plant, nets: [PlotNumber]) -> Bool {
  (any day in 1..=31 { flowers_on(a, day) and flowers_on(b, day) })
    and (a.plot == b.plot or not (nets.has(a.plot) or nets.has(b.plot)))
}

// How much of the father's pollen reaches the mother. A cabbage rejects its own.
fn pollen_between(mother: Plant, father: Plant, nets: [PlotNumber]) -> Int {
  claim result >= 0
  claim (result > 0)
    == (may_cross(mother, father, nets)
      and mother.number != father.number
      and (mother.plot - father.plot).abs() <= 2)

  if mother.number == father.number { return 0 }
  if not (mother.is_flowering and father.is_flowering) { return 0 }
  if mother.plot != father.plot and (nets.has(mother.plot) or nets.has(father.plot)) { return 0 }

  first_day = max(mother.bloom().first_day, father.bloom().first_day)
  last_day = min(mother.bloom().last_day, father.bloom().last_day)
  if first_day > last_day { return 0 }

  (last_day - first_day + 1) * drift((mother.plot - father.plot).abs())
}

// Picks a position with a chance in proportion to its weight, or none if they're all zero.
fn pick(weights: [Int], edit rng: Rng) -> Int? {
  claim if result is some(at) { 0 <= at < weights.size and weights[at] > 0 }

  total = weights.sum()
  if total <= 0 { return none }

  var ticket = rng.below(total)
  for at, weight in weights {
    if ticket < weight { return at }
    ticket -= weight
  }

  panic("the ticket is less than the weights' total")
}

// One new seed, with its parents.
pub data Cross { mother: Plant, father: Plant, genome: Genome }

pub spec fn is_fair(cross: Cross, plants: [Plant], nets: [PlotNumber]) -> Bool {
  plants.has(cross.mother)
    and plants.has(cross.father)
    and cross.mother.number != cross.father.number
    and may_cross(cross.mother, cross.father, nets)
    and cross.genome.is_child_of(cross.mother.genome, cross.father.genome)
}

pub spec fn has_fair_parents(genome: Genome, plants: [Plant], nets: [PlotNumber]) -> Bool {
  any cross: Cross { cross.genome == genome and is_fair(cross, plants, nets) }
}

// Returns the season's seed. Each seed has a father of its own, and a plant that no pollen reaches
// sets none.
pub fn pollinate(plants: [Plant], nets: [PlotNumber], edit rng: Rng) -> List<Cross> {
  claim every cross in result { is_fair(cross, plants, nets) }

  // No trait comes from nowhere.
  claim every cross in result {
    every passed: Trait {
      if cross.genome.carries(passed) {
        any plant in plants { plant.genome.carries(passed) }
      }
    }
  }

  var crosses = List<Cross>()
  for mother in plants {
    pollen = plants.map(father => pollen_between(mother, father, nets))
    seed_count = if nets.has(mother.plot) { seeds_under_a_net } else { seeds_in_the_open }
    for _ in 0..seed_count {
      father = plants[pick(pollen, edit rng) else break]
      genome = genes.cross(mother.genome, father.genome, edit rng)
      crosses.push(Cross { mother, father, genome })
    }
  }

  crosses
}
