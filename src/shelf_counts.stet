// How many carriers the shelf gives a hand cross's packet. The seeds are counted as a season
// begins. A count that then followed each sowing would tell what the seedling hides, so within the
// season it goes only by what the plants show.
import ./garden { Garden }
import ./genes { Trait }
import ./plants { Plant }
import ./score { Carriers }
import ./seeds { Packet, Seed }

pub spec fn carriers_in(packet: Packet, wanted: Trait) -> Int {
  packet.seeds.count(seed => seed.genome.carries(wanted))
}

// No count is below the carriers that the packet has, or above its seeds.
pub spec fn cover(counts: [Carriers], packet: Packet) -> Bool {
  every counted in counts {
    carriers_in(packet, counted.name) <= counted.carriers <= packet.seeds.size
  }
}

pub spec fn cover_shelf(by_packet: Map<Int, List<Carriers>>, packets: [Packet]) -> Bool {
  every packet in packets {
    if packet.parents is not none and by_packet.get(packet.number) is some(counts) {
      cover(counts, packet)
    }
  }
}

pub fn count_seeds(packet: Packet) -> List<Carriers> {
  claim result.map(counted => counted.name)
    == packet.variety.heirlooms().map(heirloom => heirloom.kind)
  claim every counted in result { counted.carriers == carriers_in(packet, counted.name) }

  score.count_carriers(packet.variety, packet.seeds.map(seed => seed.genome))
}

pub spec fn plants_showing(plants: [Plant], wanted: Trait) -> Int {
  plants.count(plant => plant.genome.shows(wanted.gene) == wanted)
}

spec fn is_less_shown(
  was: [Carriers],
  now: [Carriers],
  seedlings: [Plant],
  seeds_left: Int,
) -> Bool {
  now.size == was.size and every at, counted in was {
    now[at].name == counted.name
      and now[at].carriers
        == min(counted.carriers - plants_showing(seedlings, counted.name), seeds_left)
  }
}

// The counts of the packet with this number go by what came up from it, and no other's change.
pub spec fn follows_sowing(was: Garden, now: Garden, number: Int) -> Bool {
  if now.packets.size != was.packets.size or now.plants.size < was.plants.size { return false }

  seedlings = now.plants[was.plants.size..]
  every at, packet in was.packets {
    stored = now.noted_counts.get(packet.number)
    now.packets[at].has_label_of(packet)
      and if packet.number == number and packet.parents is not none {
        stored is some(left)
          and was.heirlooms_of(packet) is some(counts)
          and is_less_shown(counts, left, seedlings, packet.seeds.size - seedlings.size)
      } else {
        stored == was.noted_counts.get(packet.number)
          and (packet.number == number or now.packets[at].seeds == packet.seeds)
      }
  }
}

pub fn after_sowing(counts: [Carriers], seedlings: [Plant], seeds_left: Size) -> List<Carriers> {
  claim is_less_shown(counts, result, seedlings, seeds_left)

  counts.map(counted => {
    shown = seedlings.count(plant => plant.genome.shows(counted.name.gene) == counted.name)
    Carriers { name: counted.name, carriers: min(counted.carriers - shown, seeds_left) }
  })
}

// A plant that shows a trait came from a seed that carried it.
pub proof fn shown_were_carried(seeds: [Seed], seedlings: [Plant], wanted: Trait) {
  require seedlings.size <= seeds.size
  require every i, plant in seedlings { plant.genome == seeds[i].genome }
  claim plants_showing(seedlings, wanted)
      + seeds[seedlings.size..].count(seed => seed.genome.carries(wanted))
    <= seeds.count(seed => seed.genome.carries(wanted))

  if seedlings.size > 0 {
    shown_were_carried(seeds, seedlings[..seedlings.size - 1], wanted)
  }
}
