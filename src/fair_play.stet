// All that may happen to a garden from one saved state to the next. Nothing here runs: state.stet
// has it proved of every route and job, including any that's added later.
import ./garden { Garden, Outcome, is_carried }
import ./genes { Trait }
import ./harvest
import ./seeds
import ./plants { Plant, PlotNumber }

// The founding seed is the only seed that has no parents.
pub spec fn is_founded(garden: Garden) -> Bool {
  garden.season == 1
    and garden.plants.is_empty()
    and garden.lost.is_empty()
    and every packet in garden.packets { packet.harvested_in == 0 and packet.keeper is none }
}

// Within a season no trait is declared lost, and no seed is made, altered or moved to another
// packet.
pub spec fn is_move(was: Garden, now: Garden) -> Bool {
  now.season == was.season
    and now.lost == was.lost
    and now.packets.size == was.packets.size
    and (every at, packet in was.packets { now.packets[at].has_label_of(packet) })
    and (is_tending(was, now) or is_sowing(was, now))
}

// Every seed stays where it is. A plant may be pulled up or let flower, and none is added or
// altered.
spec fn is_tending(was: Garden, now: Garden) -> Bool {
  now.packets.map(packet => packet.seeds) == was.packets.map(packet => packet.seeds)
    and now.plants.size <= was.plants.size
    and every plant in now.plants {
      any earlier in was.plants {
        plant == Plant { ..earlier, is_flowering: plant.is_flowering }
      }
    }
}

// Every plant stays. The new ones are exactly the seeds that have left the packets.
spec fn is_sowing(was: Garden, now: Garden) -> Bool {
  if now.packets.size != was.packets.size or not was.plants.is_prefix_of(now.plants) {
    return false
  }

  seedlings = now.plants[was.plants.size..]
  any at, packet in was.packets {
    seedlings.size <= packet.seeds.size
      and now.packets[at].seeds == packet.seeds[seedlings.size..]
      and (every other, kept in was.packets {
        other == at or now.packets[other].seeds == kept.seeds
      })
      and every i, plant in seedlings {
        plant.genome == packet.seeds[i].genome
          and plant.variety == packet.variety
          and plant.packet == packet.number
          and plant.sown_in == was.season
      }
  }
}

// The other plots' plants, nets and held-back packets are just as they were.
pub spec fn is_confined_to(own: PlotNumber, was: Garden, now: Garden) -> Bool {
  was.plants.filter(plant => plant.plot != own) == now.plants.filter(plant => plant.plot != own)
    and was.nets.filter(plot => plot != own) == now.nets.filter(plot => plot != own)
    and was.packets.filter(packet => packet.is_held_back and packet.keeper != own)
      == now.packets.filter(packet => packet.is_held_back and packet.keeper != own)
}

// `outcome` is what the circle is told in the season's report.
pub spec fn is_end_of_season(was: Garden, now: Garden, outcome: Outcome) -> Bool {
  kept = now.packets.size - outcome.harvests.size
  now.season == was.season + 1
    and kept >= 0
    and seeds.is_aged(was.packets, now.packets[..kept], now.season)
    and harvest.is_harvest_of(now.packets[kept..], was.plants, was.nets, was.season)
    and leaves_standing(was, now)
    and declares_losses(was, now, outcome)
}

spec fn leaves_standing(was: Garden, now: Garden) -> Bool {
  every plant: Plant {
    stands = not plant.is_flowering and plant.sown_in == was.season
    now.plants.count_of(plant) == if stands { was.plants.count_of(plant) } else { 0 }
  }
}

spec fn declares_losses(was: Garden, now: Garden, outcome: Outcome) -> Bool {
  now.lost == was.lost + outcome.lost and every wanted: Trait {
    outcome.lost.has(wanted)
      == (not was.lost.has(wanted) and not is_carried(wanted, now.plants, now.packets))
  }
}
