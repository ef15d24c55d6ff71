// Putting a season's seed into packets.
import json { Json }
import random { Rng }
import ./plants { PlotNumber, plot_count }
import ./pollen { Cross }
import ./seeds { Packet, Seed }
import ./varieties { Variety }

fn is_picked_from(cross: Cross, plot: PlotNumber?, variety: Variety) -> Bool {
  plot == cross.mother.plot and cross.mother.variety == variety
}

// Each plot gets one packet for each variety that set seed in it.
pub fn fill_packets(
  crosses: [Cross],
  season: Int,
  first_number: Int,
  edit rng: Rng,
) -> List<Packet> {
  claim every at, packet in result { packet.number == first_number + at }
  claim every packet in result {
    every seed in packet.seeds {
      season < seed.last_season and any cross in crosses { cross.genome == seed.genome }
    }
  }

  var packets = List<Packet>()
  for plot in 1..=plot_count {
    for variety in Variety.all {
      var seeds = List<Seed>()
      for cross in crosses {
        if is_picked_from(cross, plot, variety) { seeds.push(Seed(cross.genome, season, edit rng)) }
      }

      if seeds.is_empty() { continue }
      number = first_number + packets.size
      packets.push(Packet { number, variety, harvested_in: season, keeper: plot, seeds })
    }
  }

  packets
}

// What the circle is told of a new packet. It doesn't learn which seeds are the crossed ones.
pub data Harvest {
  packet: Int,
  plot: PlotNumber?,
  variety: Variety,
  seeds: Int,
  mothers: Int,
  fathered_by_other_plots: Int,
  fathered_by_other_varieties: Int,
}

pub Harvest is Json

pub fn describe(packet: Packet, crosses: [Cross]) -> Harvest {
  picked = crosses.filter(cross => is_picked_from(cross, packet.keeper, packet.variety))
  Harvest {
    packet: packet.number,
    plot: packet.keeper,
    variety: packet.variety,
    seeds: packet.seeds.size,
    mothers: Set.of(picked.map(cross => cross.mother.number)).size,
    fathered_by_other_plots: picked.count(cross => cross.father.plot != cross.mother.plot),
    fathered_by_other_varieties: picked.count(cross => cross.father.variety != packet.variety),
  }
}
