// Putting a season's seed into packets.
import json { Json }
import random { Rng }
import ./plants { Plant, PlotNumber, plot_count }
import ./pollen { NewSeed, seeds_picked }
import ./score { Carriers }
import ./seeds { Packet, Parents, Seed }
import ./varieties { Variety }

fn is_picked_from(new_seed: NewSeed, plot: PlotNumber?, variety: Variety) -> Bool {
  plot == new_seed.mother.plot and new_seed.mother.variety == variety
}

pub spec fn is_filled_from(packet: Packet, new_seeds: [NewSeed], season: Int) -> Bool {
  picked = new_seeds.filter(new_seed => new_seed.mother.is_of(packet.keeper, packet.variety))
  packet.is_new(season)
    and packet.parents is none
    and picked.size > 0
    and packet.seeds.map(seed => seed.genome) == picked.map(new_seed => new_seed.genome)
}

pub spec fn seeds_filed(packets: [Packet], plot: PlotNumber, variety: Variety) -> Int {
  packets.sum(packet => if packet.keeper == plot and packet.variety == variety {
    packet.seeds.size
  } else {
    0
  })
}

// These packets are the season's ordinary seed from these plants. Each seed has fair parents,
// neither of them bagged, and is filed under its mother's plot and variety. Each of those has as
// many seeds as its plants were to set.
pub spec fn is_harvest_of(
  packets: [Packet],
  plants: [Plant],
  nets: [PlotNumber],
  season: Int,
) -> Bool {
  (every packet in packets {
    packet.is_new(season)
      and packet.parents is none
      and every seed in packet.seeds { is_set_in(packet, seed, plants, nets) }
  })
    and every plot: PlotNumber {
      every variety: Variety {
        seeds_filed(packets, plot, variety) == pollen.harvest_due(plot, variety, plants, nets)
      }
    }
}

spec fn is_set_in(packet: Packet, seed: Seed, plants: [Plant], nets: [PlotNumber]) -> Bool {
  any new_seed: NewSeed {
    new_seed.genome == seed.genome
      and new_seed.mother.is_of(packet.keeper, packet.variety)
      and pollen.is_set_by_bees(new_seed, plants, nets)
  }
}

// This finds each seed's parents for the claims on the end of a season.
pub proof fn fair_seeds_fill_fair_packets(
  packets: [Packet],
  new_seeds: [NewSeed],
  plants: [Plant],
  nets: [PlotNumber],
  season: Int,
) {
  require every new_seed in new_seeds { pollen.is_set_by_bees(new_seed, plants, nets) }
  require every packet in packets { is_filled_from(packet, new_seeds, season) }
  claim every packet in packets {
    every seed in packet.seeds { is_set_in(packet, seed, plants, nets) }
  }
}

// Each plot gets one packet for each variety that set seed in it.
pub fn fill_packets(
  new_seeds: [NewSeed],
  season: Int,
  first_number: Int,
  edit rng: Rng,
) -> List<Packet> {
  claim every at, packet in result { packet.number == first_number + at }

  // A packet has the seed of its own plot and variety, each once, and every seed has a packet.
  claim every packet in result { is_filled_from(packet, new_seeds, season) }
  claim every plot: PlotNumber {
    every variety: Variety {
      seeds_filed(result, plot, variety) == seeds_picked(new_seeds, plot, variety)
    }
  }

  var packets = List<Packet>()
  for plot in 1..plot_count + 1 {
    invariant every packet in packets { is_filled_from(packet, new_seeds, season) }

    for done, variety in Variety.all {
      invariant every other: PlotNumber {
        every label: Variety {
          is_filed = other < plot or (other == plot and Int(label) < done)
          seeds_filed(packets, other, label)
            == if is_filed { seeds_picked(new_seeds, other, label) } else { 0 }
        }
      }

      var seeds = List<Seed>()
      for at, new_seed in new_seeds {
        invariant seeds.map(seed => seed.genome)
          == new_seeds[..at]
            .filter(seen => seen.mother.is_of(plot, variety))
            .map(seen => seen.genome)
        invariant every seed in seeds { season + 2 <= seed.last_season <= season + 5 }

        if is_picked_from(new_seed, plot, variety) {
          seeds.push(Seed(new_seed.genome, season, edit rng))
        }
      }

      prove seeds.size == seeds_picked(new_seeds, plot, variety)
      if seeds.is_empty() { continue }
      number = first_number + packets.size
      packets.push(Packet { number, variety, harvested_in: season, keeper: plot, seeds })
    }
  }

  packets
}

// What the circle is told of a new packet. It doesn't learn which seeds stray pollen fathered, or
// which are the carriers.
pub data Harvest {
  packet: Int,
  plot: PlotNumber?,
  variety: Variety,
  seeds: Int,
  mothers: Int,
  fathered_by_other_plots: Int,
  fathered_by_other_varieties: Int,
  // Only a hand cross has these.
  parents: Parents? = none,
  heirlooms: List<Carriers>? = none,
}

pub Harvest is Json { writes_null = true }

// `new_seeds` are the ones that the bees set.
pub fn describe(packet: Packet, new_seeds: [NewSeed]) -> Harvest {
  if packet.parents is some(parents) { return describe_hand_cross(packet, parents) }

  picked = new_seeds.filter(seed => is_picked_from(seed, packet.keeper, packet.variety))
  Harvest {
    packet: packet.number,
    plot: packet.keeper,
    variety: packet.variety,
    seeds: packet.seeds.size,
    mothers: Set.of(picked.map(seed => seed.mother.number)).size,
    fathered_by_other_plots: picked.count(seed => seed.father.plot != seed.mother.plot),
    fathered_by_other_varieties: picked.count(seed => seed.father.variety != packet.variety),
  }
}

fn describe_hand_cross(packet: Packet, parents: Parents) -> Harvest {
  is_hybrid = parents.father.variety != packet.variety
  Harvest {
    packet: packet.number,
    plot: packet.keeper,
    variety: packet.variety,
    seeds: packet.seeds.size,
    mothers: 1,
    fathered_by_other_plots: 0,
    fathered_by_other_varieties: if is_hybrid { packet.seeds.size } else { 0 },
    parents,
    heirlooms: score.count_carriers(packet.variety, packet.seeds.map(seed => seed.genome)),
  }
}
