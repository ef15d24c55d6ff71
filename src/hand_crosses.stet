// The crosses that a gardener makes by hand, and the packets that they fill.
import json { Json }
import random { Rng }
import ./genes { gene_count }
import ./plants { Plant, PlotNumber }
import ./pollen { NewSeed }
import ./seeds { Packet, Parent, Parents, Seed }

const max_crosses = 3
const seeds_in_a_bag = 6

// Both parents are in the gardener's own plot, and are named by their numbers.
pub data HandCross { mother: Int, father: Int }
pub HandCross is Json

// One plot's crosses for a season.
pub type HandCrosses = List<HandCross>
  where is_well_formed(it),
    "must be at most 3 crosses, each with a mother of its own and another plant as father"

fn is_well_formed(crosses: [HandCross]) -> Bool {
  crosses.size <= max_crosses and crosses.all(cross => {
    cross.mother != cross.father and crosses.count(other => other.mother == cross.mother) == 1
  })
}

// The cross of each of these plants that's bagged.
pub fn among(plants: [Plant]) -> List<HandCross> {
  plants.filter_map(plant => plant.crossed_with.map(father => HandCross {
    mother: plant.number,
    father,
  }))
}

// The gardener has named this father for this mother, and they flower together in one plot.
pub spec fn are_crossed(mother: Plant, father: Plant) -> Bool {
  mother.crossed_with == father.number
    and mother.number != father.number
    and mother.plot == father.plot
    and pollen.flower_together(mother, father)
}

pub spec fn have_their_fathers(plants: [Plant]) -> Bool {
  every mother in plants {
    mother.crossed_with is none or any father in plants { are_crossed(mother, father) }
  }
}

spec fn have_own_numbers(plants: [Plant]) -> Bool {
  every at, plant in plants {
    every earlier in 0..at { plants[earlier].number != plant.number }
  }
}

// This reads the genes itself, so a label that told of a hidden one wouldn't pass.
spec fn is_label_of(parent: Parent, plant: Plant) -> Bool {
  parent.plant == plant.number
    and parent.variety == plant.variety
    and parent.packet == plant.packet
    and parent.traits.size == gene_count
    and every at in 0..gene_count {
      Int(parent.traits[at])
        == 4 * at + min(plant.genome.from_mother[at], plant.genome.from_father[at])
    }
}

// The packet names these two plants, and has six of their children.
pub spec fn is_family_of(packet: Packet, mother: Plant, father: Plant) -> Bool {
  packet.parents is some(parents)
    and is_label_of(parents.mother, mother)
    and is_label_of(parents.father, father)
    and packet.keeper == mother.plot
    and packet.variety == mother.variety
    and packet.seeds.size == 6
    and every seed in packet.seeds { seed.genome.is_child_of(mother.genome, father.genome) }
}

// These packets are the season's hand crosses among these plants, with one for each bagged plant.
pub spec fn is_harvest_of(packets: [Packet], plants: [Plant], season: Int) -> Bool {
  packets.size == plants.count(plant => plant.crossed_with is not none)
    and (every mother in plants {
      mother.crossed_with is none
        or any packet in packets { packet.parents?.mother.plant == mother.number }
    })
    and every packet in packets {
      packet.is_new(season) and any mother in plants {
        any father in plants {
          are_crossed(mother, father) and is_family_of(packet, mother, father)
        }
      }
    }
}

// A hand cross follows the same rules of descent as any other seed.
// `fair_play.no_seed_comes_from_nowhere` needs this.
pub proof fn families_have_fair_parents(
  packets: [Packet],
  plants: [Plant],
  nets: [PlotNumber],
  season: Int,
) {
  require is_harvest_of(packets, plants, season)
  claim every packet in packets {
    every seed in packet.seeds { pollen.has_fair_parents(seed.genome, plants, nets) }
  }

  prove every packet in packets {
    every mother in plants {
      every father in plants {
        if are_crossed(mother, father) and is_family_of(packet, mother, father) {
          every seed in packet.seeds {
            pollen.is_fair(NewSeed { mother, father, genome: seed.genome }, plants, nets)
          }
        }
      }
    }
  }
}

fn as_parent(plant: Plant) -> Parent {
  claim is_label_of(result, plant)

  Parent {
    plant: plant.number,
    variety: plant.variety,
    packet: plant.packet,
    traits: plant.traits(),
  }
}

fn fill_packet(mother: Plant, father: Plant, season: Int, number: Int, edit rng: Rng) -> Packet {
  claim result.number == number and result.is_new(season) and is_family_of(result, mother, father)

  var seeds = List<Seed>()
  for _ in 0..seeds_in_a_bag {
    genome = genes.cross(mother.genome, father.genome, edit rng)
    seeds.push(Seed(genome, season, edit rng))
  }

  Packet {
    number,
    variety: mother.variety,
    harvested_in: season,
    keeper: mother.plot,
    seeds,
    parents: Parents { mother: as_parent(mother), father: as_parent(father) },
  }
}

// Each bagged plant gets a packet of its own, in the order of their plots and then their numbers.
pub fn fill_packets(
  plants: [Plant],
  season: Int,
  first_number: Int,
  edit rng: Rng,
) -> List<Packet> {
  claim every at, packet in result { packet.number == first_number + at }
  claim if have_their_fathers(plants) and have_own_numbers(plants) {
    is_harvest_of(result, plants, season)
  }

  mothers = plants.filter(plant => plant.is_bagged()).sorted_by(plant => (plant.plot, plant.number))
  var packets = List<Packet>()
  for at, mother in mothers {
    father = plants.first_where(plant => mother.crossed_with == plant.number)
      else panic("a cross is dropped when its father is pulled up")
    packets.push(fill_packet(mother, father, season, first_number + at, edit rng))
  }

  packets
}
