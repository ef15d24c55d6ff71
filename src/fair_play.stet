// All that may happen to a garden from one saved state to the next. Nothing here runs: state.stet
// has it proved of every route and job, including any that's added later.
import ./garden { Garden, Outcome, is_carried }
import ./genes { Trait }
import ./hand_crosses
import ./harvest
import ./pollen
import ./seeds
import ./plants { Plant, PlotNumber }

// The founding seed is the only seed that has no parents.
pub spec fn is_founded(garden: Garden) -> Bool {
  garden.season == 1
    and garden.plants.is_empty()
    and garden.lost.is_empty()
    and (every count in garden.borrowed { count == 0 })
    and every packet in garden.packets { packet.harvested_in == 0 and packet.keeper is none }
}

// Within a season no trait is declared lost, and no seed is made, altered or moved to another
// packet.
pub spec fn is_move(was: Garden, now: Garden) -> Bool {
  now.season == was.season
    and now.lost == was.lost
    and now.packets.size == was.packets.size
    and (every at, packet in was.packets { now.packets[at].has_label_of(packet) })
    and (is_tending(was, now) or is_sowing(was, now))
}

// Every seed stays where it is. A plant may be pulled up, let flower or crossed, and none is added
// or altered.
spec fn is_tending(was: Garden, now: Garden) -> Bool {
  now.packets.map(packet => packet.seeds) == was.packets.map(packet => packet.seeds)
    and now.borrowed == was.borrowed
    and (every at, packet in was.packets { now.packets[at].has_counts_of(packet) })
    and now.plants.size <= was.plants.size
    and every plant in now.plants {
      any earlier in was.plants {
        plant
          == Plant { ..earlier, is_flowering: plant.is_flowering, crossed_with: plant.crossed_with }
      }
    }
}

// Every plant stays. The new ones are exactly the seeds that have left the packets.
spec fn is_sowing(was: Garden, now: Garden) -> Bool {
  if now.packets.size != was.packets.size or not was.plants.is_prefix_of(now.plants) {
    return false
  }

  seedlings = now.plants[was.plants.size..]
  any at, packet in was.packets {
    seedlings.size <= packet.seeds.size
      and now.packets[at].seeds == packet.seeds[seedlings.size..]
      and (every other, kept in was.packets {
        other == at
          or (now.packets[other].seeds == kept.seeds and now.packets[other].has_counts_of(kept))
      })
      and is_within_limits(was, now, at, seedlings)
      and every i, plant in seedlings {
        plant.genome == packet.seeds[i].genome
          and plant.variety == packet.variety
          and plant.packet == packet.number
          and plant.sown_in == was.season
      }
  }
}

// The seedlings from the packet at `at` come up in one plot. Unless that's its keeper, they count
// toward the plot's allowance, and toward the borrowers' half of a fresh harvest.
spec fn is_within_limits(was: Garden, now: Garden, at: Int, seedlings: [Plant]) -> Bool {
  if seedlings.is_empty() or not (0 <= at < min(was.packets.size, now.packets.size)) {
    return false
  }

  (sower, before, after) = (seedlings[0].plot, was.packets[at], now.packets[at])
  lent = if before.keeper == sower { 0 } else { seedlings.size }
  is_fresh = before.keeper is not none and was.season == before.harvested_in + 1
  (every plant in seedlings { plant.plot == sower })
    and (every plot: PlotNumber {
      now.borrowed[plot - 1] == was.borrowed[plot - 1] + if plot == sower { lent } else { 0 }
    })
    and after.sown == before.sown + seedlings.size
    and after.lent == before.lent + lent
    and if is_fresh and lent > 0 { 2 * after.lent <= after.seeds.size + after.sown }
}

// The other plots' plants, crosses, nets and held-back packets are just as they were.
pub spec fn is_confined_to(own: PlotNumber, was: Garden, now: Garden) -> Bool {
  was.plants.filter(plant => plant.plot != own) == now.plants.filter(plant => plant.plot != own)
    and was.nets.filter(plot => plot != own) == now.nets.filter(plot => plot != own)
    and was.packets.filter(packet => packet.is_held_back and packet.keeper != own)
      == now.packets.filter(packet => packet.is_held_back and packet.keeper != own)
}

// `outcome` is what the circle is told in the season's report. The shelf has the old packets, then
// the new ordinary ones, and then those of the hand crosses.
pub spec fn is_end_of_season(was: Garden, now: Garden, outcome: Outcome) -> Bool {
  kept = now.packets.size - outcome.harvests.size
  by_hand = now.packets.size - was.plants.count(plant => plant.crossed_with is not none)
  now.season == was.season + 1
    and 0 <= kept <= by_hand
    and seeds.is_aged(was.packets, now.packets[..kept], now.season)
    and harvest.is_harvest_of(now.packets[kept..by_hand], was.plants, was.nets, was.season)
    and hand_crosses.is_harvest_of(now.packets[by_hand..], was.plants, was.season)
    and (every at, made in outcome.harvests {
      made.packet == now.packets[kept + at].number
        and made.parents == now.packets[kept + at].parents
    })
    and (every count in now.borrowed { count == 0 })
    and now.noted_counts.is_empty()
    and leaves_standing(was, now)
    and declares_losses(was, now, outcome)
}

// A plant that didn't flower in its first season stands for a second, just as it was.
spec fn leaves_standing(was: Garden, now: Garden) -> Bool {
  every plant: Plant {
    stands = not plant.is_flowering and plant.sown_in == was.season
    now.plants.count_of(plant) == if stands { was.plants.count_of(plant) } else { 0 }
  }
}

spec fn declares_losses(was: Garden, now: Garden, outcome: Outcome) -> Bool {
  now.lost == was.lost + outcome.lost and every wanted: Trait {
    outcome.lost.has(wanted)
      == (not was.lost.has(wanted) and not is_carried(wanted, now.plants, now.packets))
  }
}

// The harms that the rules above are there to prevent. If one were loosened too far, these would
// fail.

pub proof fn no_move_loses_seed(was: Garden, now: Garden) {
  require is_move(was, now)

  // A gardener gets a plant for each seed that's gone from the shelf.
  claim was.packets.sum(packet => packet.seeds.size) - now.packets.sum(packet => packet.seeds.size)
    == max(now.plants.size - was.plants.size, 0)
}

// Every seed on the shelf is viable, and was there before or has two parents that could cross.
pub proof fn no_seed_comes_from_nowhere(was: Garden, now: Garden, outcome: Outcome) {
  require is_end_of_season(was, now, outcome)
  claim every packet in now.packets {
    every seed in packet.seeds {
      now.season <= seed.last_season
        and (seeds.is_stored(seed, was.packets)
          or pollen.has_fair_parents(seed.genome, was.plants, was.nets))
    }
  }

  spec kept = now.packets.size - outcome.harvests.size
  spec by_hand = now.packets.size - was.plants.count(plant => plant.crossed_with is not none)
  hand_crosses.families_have_fair_parents(now.packets[by_hand..], was.plants, was.nets, was.season)
  prove every packet in now.packets[..kept] {
    every seed in packet.seeds {
      now.season <= seed.last_season and seeds.is_stored(seed, was.packets)
    }
  } by {
    prove seeds.copies_of(seed, packet.number, now.packets[..kept]) > 0
  }
}

pub proof fn no_viable_seed_is_thrown_away(was: Garden, now: Garden, outcome: Outcome) {
  require is_end_of_season(was, now, outcome)
  claim every packet in was.packets {
    every seed in packet.seeds {
      if now.season <= seed.last_season {
        any kept in now.packets { kept.number == packet.number and kept.seeds.has(seed) }
      }
    }
  } by {
    prove seeds.copies_of(seed, packet.number, was.packets) > 0
  }
}

pub proof fn no_trait_is_lost_while_it_could_be_saved(
  was: Garden,
  now: Garden,
  outcome: Outcome,
  saved: Trait,
) {
  require is_end_of_season(was, now, outcome)
  claim every plant in was.plants {
    if plant.genome.carries(saved) and not plant.is_flowering and plant.sown_in == was.season {
      not outcome.lost.has(saved)
    }
  }

  claim every packet in was.packets {
    every seed in packet.seeds {
      if seed.genome.carries(saved) and was.season < seed.last_season {
        not outcome.lost.has(saved)
      }
    }
  }

  no_viable_seed_is_thrown_away(was, now, outcome)
}

// A gardener who picks a family by its label gets no trait from any other plant.
pub proof fn no_stray_trait_gets_into_a_cross(
  was: Garden,
  now: Garden,
  outcome: Outcome,
  stray: Trait,
) {
  require is_end_of_season(was, now, outcome)
  claim every packet in now.packets.last_items(outcome.harvests.size) {
    if packet.parents is some(parents) and any seed in packet.seeds { seed.genome.carries(stray) } {
      any plant in was.plants {
        plant.genome.carries(stray)
          and (plant.number == parents.mother.plant or plant.number == parents.father.plant)
      }
    }
  }
}

// A trait that only bagged plants carry never turns up in anyone's ordinary seed.
pub proof fn no_trait_escapes_a_bag(was: Garden, now: Garden, outcome: Outcome, bagged: Trait) {
  require is_end_of_season(was, now, outcome)
  require every plant in was.plants {
    plant.crossed_with is not none or not plant.genome.carries(bagged)
  }

  claim every packet in now.packets.last_items(outcome.harvests.size) {
    if packet.parents is none {
      every seed in packet.seeds { not seed.genome.carries(bagged) }
    }
  }
}
