// The crosses that a gardener makes by hand, and the packets that they fill.
import json { Json }
import random { Rng }
import ./genes
import ./plants { Plant }
import ./seeds { Packet, Parent, Parents, Seed }

const max_crosses = 3
const seeds_in_a_bag = 6

// Both parents are in the gardener's own plot, and are named by their numbers.
pub data HandCross { mother: Int, father: Int }
pub HandCross is Json

// One plot's crosses for a season.
pub type HandCrosses = List<HandCross>
  where is_well_formed(it),
    "must be at most 3 crosses, each with a mother of its own and another plant as father"

fn is_well_formed(crosses: [HandCross]) -> Bool {
  crosses.size <= max_crosses and crosses.all(cross => {
    cross.mother != cross.father and crosses.count(other => other.mother == cross.mother) == 1
  })
}

fn as_parent(plant: Plant) -> Parent {
  Parent {
    plant: plant.number,
    variety: plant.variety,
    packet: plant.packet,
    traits: plant.traits(),
  }
}

fn fill_packet(mother: Plant, father: Plant, season: Int, number: Int, edit rng: Rng) -> Packet {
  var seeds = List<Seed>()
  for _ in 0..seeds_in_a_bag {
    genome = genes.cross(mother.genome, father.genome, edit rng)
    seeds.push(Seed(genome, season, edit rng))
  }

  Packet {
    number,
    variety: mother.variety,
    harvested_in: season,
    keeper: mother.plot,
    seeds,
    parents: Parents { mother: as_parent(mother), father: as_parent(father) },
  }
}

// Each bagged plant gets a packet of its own, in the order of their plots and then their numbers.
pub fn fill_packets(
  plants: [Plant],
  season: Int,
  first_number: Int,
  edit rng: Rng,
) -> List<Packet> {
  mothers = plants.filter(plant => plant.is_bagged()).sorted_by(plant => (plant.plot, plant.number))
  var packets = List<Packet>()
  for at, mother in mothers {
    father = plants.first_where(plant => mother.crossed_with == plant.number)
      else panic("a cross is dropped when its father is pulled up")
    packets.push(fill_packet(mother, father, season, first_number + at, edit rng))
  }

  packets
}
