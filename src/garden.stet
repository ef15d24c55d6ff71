// One circle's game: all that it grows and stores.
import random { Rng }
import server/store
import ./seeds { Packet, Seed }
import ./varieties { Variety }

pub type Garden {
  pub readonly season: Int = 1,
  pub readonly packets: List<Packet> = [],
  packets_made: Int = 0,
}

pub Garden is store.Row
pub Garden is Equal

// A garden starts with one packet of each variety.
pub fn Garden.new(edit rng: Rng) -> Garden {
  var packets = List<Packet>()
  for at, variety in Variety.all {
    seeds = variety.founding_genomes(edit rng).map(genome => Seed(genome, 0, edit rng))
    packets.push(Packet { number: at + 1, variety, harvested_in: 0, keeper: none, seeds })
  }

  Garden { packets, packets_made: packets.size }
}
