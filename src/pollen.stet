// Which plants can cross, and the pollen that the bees carry between them.
import random { Rng }
import ./genes { Genome }
import ./plants { Plant, PlotNumber }
import ./varieties { Variety }

// How many seeds the bees set on each plant. Under a net they still carry pollen within the plot,
// but not into it or out of it.
const seeds_in_the_open = 4
const seeds_under_a_net = 3

// How much pollen arrives from a plant that's this many plots away.
table drift(distance: Int) -> Int {
  0    => 20
  1    => 3
  2    => 1
  else => 0
}

pub spec fn flowers_on(plant: Plant, day: Int) -> Bool {
  plant.is_flowering and plant.could_flower_on(day)
}

pub spec fn flower_together(a: Plant, b: Plant) -> Bool {
  any day in 1..=31 { flowers_on(a, day) and flowers_on(b, day) }
}

// The rule in the spec's words: their flowering overlaps, and no net separates them. A net covers
// one whole plot.
pub spec fn may_cross(a: Plant, b: Plant, nets: [PlotNumber]) -> Bool {
  flower_together(a, b) and (a.plot == b.plot or not (nets.has(a.plot) or nets.has(b.plot)))
}

// Pollen drifts two plots at most, and never into or out of a bag. A cabbage rejects its own.
pub spec fn can_father(father: Plant, mother: Plant, nets: [PlotNumber]) -> Bool {
  may_cross(mother, father, nets)
    and mother.number != father.number
    and mother.crossed_with is none
    and father.crossed_with is none
    and (mother.plot - father.plot).abs() <= 2
}

// How many seeds a plant is to set.
pub spec fn seeds_due(mother: Plant, plants: [Plant], nets: [PlotNumber]) -> Int {
  if not (any father in plants { can_father(father, mother, nets) }) { return 0 }
  if nets.has(mother.plot) { 3 } else { 4 }
}

// How much of the father's pollen reaches the mother.
fn pollen_between(mother: Plant, father: Plant, nets: [PlotNumber]) -> Int {
  claim result >= 0
  claim (result > 0) == can_father(father, mother, nets)

  if mother.number == father.number { return 0 }
  if not (mother.is_flowering and father.is_flowering) { return 0 }
  if mother.is_bagged() or father.is_bagged() { return 0 }
  if mother.plot != father.plot and (nets.has(mother.plot) or nets.has(father.plot)) { return 0 }

  mother.bloom().days_shared(father.bloom()) * drift((mother.plot - father.plot).abs())
}

// Picks a position with a chance in proportion to its weight, or none if they're all zero.
fn pick(weights: [Int], edit rng: Rng) -> Int? {
  claim if result is some(at) { 0 <= at < weights.size and weights[at] > 0 }
  claim if every weight in weights { weight >= 0 } {
    (result is none) == every weight in weights { weight == 0 }
  }

  total = weights.sum()
  if total <= 0 { return none }

  var ticket = rng.below(total)
  for at, weight in weights {
    if ticket < weight { return at }
    ticket -= weight
  }

  panic("the ticket is less than the weights' total")
}

// A seed that has just been set, with its parents. It isn't in a packet yet.
pub data NewSeed { mother: Plant, father: Plant, genome: Genome }

pub spec fn is_fair(new_seed: NewSeed, plants: [Plant], nets: [PlotNumber]) -> Bool {
  plants.has(new_seed.mother)
    and plants.has(new_seed.father)
    and new_seed.mother.number != new_seed.father.number
    and may_cross(new_seed.mother, new_seed.father, nets)
    and new_seed.genome.is_child_of(new_seed.mother.genome, new_seed.father.genome)
}

// The bees can't get into a bag.
pub spec fn is_set_by_bees(new_seed: NewSeed, plants: [Plant], nets: [PlotNumber]) -> Bool {
  is_fair(new_seed, plants, nets)
    and new_seed.mother.crossed_with is none
    and new_seed.father.crossed_with is none
}

pub spec fn has_fair_parents(genome: Genome, plants: [Plant], nets: [PlotNumber]) -> Bool {
  any new_seed: NewSeed {
    new_seed.genome == genome and is_fair(new_seed, plants, nets)
  }
}

pub spec fn seeds_picked(new_seeds: [NewSeed], plot: PlotNumber, variety: Variety) -> Int {
  new_seeds.count(new_seed => new_seed.mother.is_of(plot, variety))
}

pub spec fn harvest_due(
  plot: PlotNumber,
  variety: Variety,
  plants: [Plant],
  nets: [PlotNumber],
) -> Int {
  plants.sum(mother => if mother.is_of(plot, variety) {
    seeds_due(mother, plants, nets)
  } else {
    0
  })
}

// Returns the seed that the bees set. Each seed has a father of its own, and a plant that no pollen
// reaches sets none.
pub fn pollinate(plants: [Plant], nets: [PlotNumber], edit rng: Rng) -> List<NewSeed> {
  claim every new_seed in result { is_set_by_bees(new_seed, plants, nets) }

  // Every plant that has a partner sets its share of seed.
  claim every plot: PlotNumber {
    every variety: Variety {
      seeds_picked(result, plot, variety) == harvest_due(plot, variety, plants, nets)
    }
  }

  var new_seeds = List<NewSeed>()
  for at, mother in plants {
    invariant every plot: PlotNumber {
      every variety: Variety {
        seeds_picked(new_seeds, plot, variety)
          == plants[..at].sum(done => if done.is_of(plot, variety) {
            seeds_due(done, plants, nets)
          } else {
            0
          })
      }
    }

    pollen = plants.map(father => pollen_between(mother, father, nets))
    seed_count = if nets.has(mother.plot) { seeds_under_a_net } else { seeds_in_the_open }
    spec before = new_seeds
    for made in 0..seed_count {
      invariant made <= seeds_due(mother, plants, nets)
      invariant every plot: PlotNumber {
        every variety: Variety {
          seeds_picked(new_seeds, plot, variety)
            == seeds_picked(before, plot, variety)
              + if mother.is_of(plot, variety) { made } else { 0 }
        }
      }

      father = plants[pick(pollen, edit rng) else break]
      genome = genes.cross(mother.genome, father.genome, edit rng)
      new_seeds.push(NewSeed { mother, father, genome })
    }
  }

  new_seeds
}
