// Stored seed, and how long it keeps.
import json { Json }
import random { Rng }
import ./plants { PlotNumber }
import ./genes { Genome, Trait }
import ./varieties { Variety }

// Each seed can be sown for a number of seasons in this range, which no gardener can tell.
const shortest_life = 2
pub const longest_life = 5

pub data Seed { genome: Genome, last_season: Int }

pub fn Seed.new(genome: Genome, harvested_in: Int, edit rng: Rng) -> Seed {
  claim result.genome == genome
  claim harvested_in + 2 <= result.last_season <= harvested_in + 5

  Seed { genome, last_season: harvested_in + rng.between(shortest_life, longest_life) }
}

// A parent of a hand cross, as its plot showed it. Everyone may read this, so it has no genes.
pub data Parent { plant: Int, variety: Variety, packet: Int, traits: List<Trait> }

pub data Parents { mother: Parent, father: Parent }
pub Parents is Json

pub data Packet {
  number: Int,
  variety: Variety,  // The label, which is its mothers' whatever the pollen was.
  harvested_in: Int,
  keeper: PlotNumber?,  // The founding packets have none, and belong to the whole circle.
  is_held_back: Bool = false,
  seeds: List<Seed>,
  // How many seeds have been sown from it, and how many of those by borrowers. A packet that was
  // saved without these starts from 0, as if it had been harvested with the seeds that it has.
  sown: Size = 0,
  lent: Size = 0,
  parents: Parents? = none,  // Only a hand cross's packet names them.
}

pub fn Packet.is_open_to(self, plot: PlotNumber) -> Bool { not @is_held_back or @keeper == plot }

// How many seeds borrowers could take between them in `season`. In the first season that a harvest
// can be sown, half of it is its keeper's.
pub fn Packet.to_lend(self, season: Int) -> Int {
  if @is_held_back { return 0 }
  if @keeper is none or season != @harvested_in + 1 { return @seeds.size }

  harvested = @seeds.size + @sown  // None has grown too old yet.
  min(harvested / 2 - @lent, @seeds.size)
}

// Returns the packets with just their seeds that can still be sown in `season`. A packet that's
// left empty is thrown away.
pub fn aged(packets: [Packet], season: Int) -> List<Packet> {
  claim is_aged(packets, result, season)
  claim if is_in_order(packets) { is_in_order(result) }

  packets
    .map(packet => Packet {
      ..packet,
      seeds: packet.seeds.filter(seed => season <= seed.last_season),
    })
    .filter(packet => not packet.seeds.is_empty())
}

pub spec fn is_stored(seed: Seed, packets: [Packet]) -> Bool {
  any packet in packets { packet.seeds.has(seed) }
}

// All that's written on a packet, which leaves out its seeds, its counts and whether it's held
// back.
pub spec fn Packet.has_label_of(self, other: Packet) -> Bool {
  @number == other.number
    and @variety == other.variety
    and @harvested_in == other.harvested_in
    and @keeper == other.keeper
    and @parents == other.parents
}

// The packet is as this season's harvest left it. It's on offer, nobody has sown from it, and each
// of its seeds keeps for two to five seasons.
pub spec fn Packet.is_new(self, season: Int) -> Bool {
  @harvested_in == season
    and not @is_held_back
    and @sown == 0
    and @lent == 0
    and every seed in @seeds { season + 2 <= seed.last_season <= season + 5 }
}

pub spec fn Packet.has_counts_of(self, other: Packet) -> Bool {
  @sown == other.sown and @lent == other.lent
}

// How many seeds just like this one are in the packet with this number. Sisters can be identical,
// so it takes a count to tell that none was lost or copied.
pub spec fn copies_of(seed: Seed, number: Int, packets: [Packet]) -> Int {
  packets.sum(packet => if packet.number == number { packet.seeds.count_of(seed) } else { 0 })
}

// Each packet has exactly the seeds that it had, but for those that are too old for `season`. It
// keeps its label, and stays held back if it was.
pub spec fn is_aged(was: [Packet], now: [Packet], season: Int) -> Bool {
  (every number: Int {
    every seed: Seed {
      copies_of(seed, number, now)
        == if season <= seed.last_season { copies_of(seed, number, was) } else { 0 }
    }
  })
    and every kept in now {
      any packet in was {
        kept.has_label_of(packet) and kept.is_held_back == packet.is_held_back
      }
    }
}

pub spec fn is_in_order(packets: [Packet]) -> Bool {
  every later in 0..packets.size {
    every earlier in 0..later { packets[earlier].number < packets[later].number }
  }
}
