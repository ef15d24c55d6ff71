// One circle's game: all that it grows and stores.
part upgrade

import random { Rng }
import server/store
import ./circle { Report }
import ./genes { Genome, Trait }
import ./hand_crosses { HandCross, HandCrosses }
import ./harvest { Harvest }
import ./plants { Plant, PlantCount, PlotNumber, net_room, plot_count, plot_room }
import ./score { Carriers, VarietyScore }
import ./seeds { Packet, Seed }
import ./varieties { Variety }
import ./fair_play
import ./pollen
import ./shelf_counts

// The most seeds that a plot may sow in a season from packets that it doesn't keep.
pub const max_borrowed = 48

pub type Borrowed = Int where 0 <= it <= max_borrowed

pub type Garden {
  pub readonly season: Int = 1,
  pub readonly plants: List<Plant> = [],
  pub readonly nets: List<PlotNumber> = [],  // The plots that are netted this season.
  pub readonly packets: List<Packet> = [],
  pub readonly lost: List<Trait> = [],  // In the order that they were declared.
  pub readonly borrowed: [Borrowed; plot_count] = [0; plot_count],  // By each plot, this season.
  plants_made: Int = 0,
  packets_made: Int = 0,
  // The counts that the shelf gives a hand cross in place of counting its seeds, by packet number,
  // until the season ends. A sowing notes its packet's, and the upgrade of an old shelf notes all.
  pub readonly noted_counts: Map<Int, List<Carriers>> = Map(),
  // This is false only in a garden that was saved before the shelf had counts (src/upgrade.stet).
  pub readonly keeps_counts: Bool = false,
}
  // Nothing carries a trait that has been declared lost, so it can never turn up again.
  // allow(slow-guard): there are only 32 traits.
  claim every gone in @lost {
    (every plant in @plants { not plant.genome.carries(gone) }) and every packet in @packets {
      every seed in packet.seeds { not seed.genome.carries(gone) }
    }
  }
  // Numbers only go up, so each names one packet or one plant.
  // allow(slow-guard): a shelf has 84 packets at most from each of five seasons.
  claim seeds.is_in_order(@packets) and every packet in @packets { packet.number <= @packets_made }
  // allow(slow-guard): the plots have room for 288 plants.
  claim every at, plant in @plants {
    plant.number <= @plants_made
      and every earlier in 0..at { @plants[earlier].number < plant.number }
  }
  // A hand cross stands only while both of its parents are there, and are to flower together.
  // allow(slow-guard): only 36 plants can be bagged.
  claim hand_crosses.have_their_fathers(@plants)
  // The shelf's counts leave out no carrier.
  // allow(slow-guard): a cross has six seeds, and its variety has eleven heirlooms.
  claim shelf_counts.cover_shelf(@noted_counts, @packets)
  claim every method except [close_season] { fair_play.is_move(old self, self) }

pub Garden is store.Row { noted_counts as "counts_since_sowing" }
pub Garden is Equal

pub type Refusal =
  | no_such_packet
  | not_keeper
  | held_back
  | too_few_seeds
  | no_room
  | borrow_limit
  | keepers_share
  | no_such_plant
  | net_too_small
  | not_flowering
  | no_overlap

// A garden starts with one packet of each variety.
pub fn Garden.new(edit rng: Rng) -> Garden {
  claim fair_play.is_founded(result)

  var packets = List<Packet>()
  for at, variety in Variety.all {
    seeds = variety.founding_genomes(edit rng).map(genome => Seed(genome, 0, edit rng))
    packets.push(Packet { number: at + 1, variety, harvested_in: 0, keeper: none, seeds })
  }

  Garden { packets, packets_made: packets.size, keeps_counts: true }
}

pub spec fn Garden.plants_sown(self) -> Int { @plants_made }

pub fn Garden.plants_in(self, plot: PlotNumber) -> List<Plant> {
  @plants.filter(plant => plant.plot == plot)
}

// They're in the order of their mothers' numbers.
pub fn Garden.crosses_in(self, plot: PlotNumber) -> List<HandCross> {
  hand_crosses.among(@plants_in(plot))
}

pub fn Garden.may_borrow(self, plot: PlotNumber) -> Int { max_borrowed - @borrowed[plot - 1] }

// The carriers that the shelf gives one of its packets. Only a hand cross has them.
pub fn Garden.heirlooms_of(self, packet: Packet) -> List<Carriers>? {
  claim (result is none) == (packet.parents is none)
  claim if result is some(counts) and @packets.has(packet) { shelf_counts.cover(counts, packet) }

  // They're exact while none are noted for it, as every packet's are when a season begins.
  claim if result is some(counts) and not @noted_counts.has(packet.number) {
    every counted in counts {
      counted.carriers == shelf_counts.carriers_in(packet, counted.name)
    }
  }

  if packet.parents is none { return none }
  @noted_counts.get(packet.number) else shelf_counts.count_seeds(packet)
}

fn Garden.place_of_packet(self, number: Int) -> Int {
  @packets.find_where(packet => packet.number == number) else fail Refusal.no_such_packet
}

// A packet's seed is in a random order already, so this takes the first.
pub fn Garden.sow(edit self, plot: PlotNumber, packet_number: Int, count: PlantCount) {
  claim fair_play.is_confined_to(plot, old self, self)
  claim @nets == old @nets
  claim if fails { identical(self, old self) }

  // It's refused only for want of seed, permission, room or allowance, or to save a keeper's share.
  claim succeeds
    == ((old @plants).count(plant => plant.plot == plot) + count <= 24
      and any packet in old @packets {
        packet.number == packet_number
          and count <= packet.seeds.size
          and (packet.keeper == plot
            or (not packet.is_held_back
              and (old @borrowed)[plot - 1] + count <= 48
              and (packet.keeper is none
                or @season != packet.harvested_in + 1
                or 2 * (packet.lent + count) <= packet.seeds.size + packet.sown)))
      })

  // One packet gives up `count` seeds, each of which becomes a plant with the same genes.
  claim if succeeds {
    any at, packet in old @packets {
      packet.number == packet_number
        and @packets.size == (old @packets).size
        and (every other, kept in old @packets { other == at or @packets[other] == kept })
        and count <= packet.seeds.size
        and @packets[at].seeds == packet.seeds[count..]
        and @plants.size == (old @plants).size + count
        and every i in 0..count {
          @plants[(old @plants).size + i].genome == packet.seeds[i].genome
        }
    }
  }

  // The plants that were there stay as they are, and the new ones come up in the sower's plot.
  claim (old @plants).is_prefix_of(@plants)
  claim every at in (old @plants).size..@plants.size {
    plant = @plants[at]
    plant.plot == plot
      and plant.sown_in == @season
      and not plant.is_flowering
      and plant.crossed_with is none
  }

  // Seed that's held back is only sown in its keeper's plot, and stays held back afterward.
  claim every at, packet in old @packets {
    if packet.is_held_back and packet.keeper != plot { @packets[at] == packet }
  }

  claim every at, packet in old @packets { @packets[at].is_held_back == packet.is_held_back }

  claim if succeeds { shelf_counts.follows_sowing(old self, self, packet_number) }

  at = @place_of_packet(packet_number)
  packet = copy @packets[at]
  if not packet.is_open_to(plot) { fail Refusal.held_back }
  if count > packet.seeds.size { fail Refusal.too_few_seeds }
  if @plants_in(plot).size + count > plot_room { fail Refusal.no_room }
  if packet.keeper != plot {
    if count > @may_borrow(plot) { fail Refusal.borrow_limit }
    if count > packet.to_lend(@season) { fail Refusal.keepers_share }
    @borrowed[plot - 1] += count
    @packets[at].lent += count
  }

  heirlooms = @heirlooms_of(packet)
  seedlings = List.filled_by(count, i => Plant {
    number: @plants_made + i + 1,
    plot,
    variety: packet.variety,
    packet: packet.number,
    sown_in: @season,
    genome: packet.seeds[i].genome,
  })

  @plants.extend(seedlings)
  @plants_made += count
  @packets[at].seeds = copy packet.seeds[count..]
  @packets[at].sown += count
  if heirlooms is some(counts) {
    left = shelf_counts.after_sowing(counts, seedlings, packet.seeds.size - count)
    prove every i, counted in counts {
      shelf_counts.carriers_in(@packets[at], counted.name) <= left[i].carriers
    } by {
      shelf_counts.shown_were_carried(packet.seeds, seedlings, counted.name)
    }

    prove shelf_counts.cover(left, @packets[at])
    @noted_counts[packet.number] = left
  }
}

// Only its keeper can sow from a packet that's held back.
pub fn Garden.hold_back(edit self, plot: PlotNumber, packet_number: Int, is_held_back: Bool) {
  claim fair_play.is_confined_to(plot, old self, self)
  claim @plants == old @plants and @nets == old @nets
  claim @packets.size == (old @packets).size
  claim every at, packet in old @packets {
    @packets[at].seeds == packet.seeds and (packet.keeper == plot or @packets[at] == packet)
  }

  // A keeper is never refused, and just that packet is held back or offered.
  claim succeeds
    == any packet in old @packets { packet.number == packet_number and packet.keeper == plot }
  claim every at, packet in old @packets {
    @packets[at].is_held_back
      == if succeeds and packet.number == packet_number {
        is_held_back
      } else {
        packet.is_held_back
      }
  }

  at = @place_of_packet(packet_number)
  if @packets[at].keeper != plot { fail Refusal.not_keeper }
  @packets[at].is_held_back = is_held_back
}

// A plot that's given up keeps its plants and packets for whoever takes it next. Until then, anyone
// may borrow its seed, which would otherwise die on the shelf.
pub fn Garden.give_up(edit self, plot: PlotNumber) {
  claim fair_play.is_confined_to(plot, old self, self)
  claim @plants == old @plants and @nets == old @nets
  claim @packets.size == (old @packets).size
  claim every at, packet in old @packets {
    @packets[at].seeds == packet.seeds
      and @packets[at].is_held_back == (packet.is_held_back and packet.keeper != plot)
  }

  @packets = @packets.map(packet => {
    if packet.keeper == plot { Packet { ..packet, is_held_back: false } } else { packet }
  })
}

pub spec fn Garden.has_plants(self, plot: PlotNumber, numbers: [Int]) -> Bool {
  every number in numbers {
    any plant in @plants { plant.plot == plot and plant.number == number }
  }
}

fn Garden.check_plants(self, plot: PlotNumber, numbers: [Int]) {
  claim if @has_plants(plot, numbers) { succeeds } else { fails :no_such_plant }

  for number in numbers {
    if not @plants.any(plant => plant.plot == plot and plant.number == number) {
      fail Refusal.no_such_plant
    }
  }
}

// A hand cross goes with either of its parents.
pub fn Garden.pull(edit self, plot: PlotNumber, numbers: [Int]) {
  claim fair_play.is_confined_to(plot, old self, self)
  claim @packets == old @packets and @nets == old @nets
  claim succeeds == (old self).has_plants(plot, numbers)
  claim if fails { identical(self, old self) }

  // It takes the plants that were named, and leaves every other as it was, but for a cross whose
  // father is gone.
  claim if succeeds {
    left = (old @plants).filter(plant => not (plant.plot == plot and numbers.has(plant.number)))
    @plants.size == left.size and every at, plant in left {
      has_lost_father = plant.crossed_with is some(father) and numbers.has(father)
      @plants[at]
        == Plant { ..plant, crossed_with: if has_lost_father { none } else { plant.crossed_with } }
    }
  }

  @check_plants(plot, numbers)
  proof pulling_spares_other_plots(@plants, plot, numbers)
  @plants.retain(plant => not (plant.plot == plot and numbers.has(plant.number)))
  spec staying = @plants
  prove every mother in staying {
    if mother.crossed_with is some(number) and not (mother.plot == plot and numbers.has(number)) {
      any father in staying { hand_crosses.are_crossed(mother, father) }
    }
  }

  @plants = @plants.map(plant => {
    if plant.plot == plot and plant.crossed_with is some(father) and numbers.has(father) {
      Plant { ..plant, crossed_with: none }
    } else {
      plant
    }
  })
}

proof fn pulling_spares_other_plots(plants: [Plant], plot: PlotNumber, numbers: [Int]) {
  claim plants
      .filter(plant => not (plant.plot == plot and numbers.has(plant.number)))
      .filter(plant => plant.plot != plot)
    == plants.filter(plant => plant.plot != plot)
}

// Replaces the plot's earlier choice, so the plants that aren't listed won't flower. A hand cross
// stays only if both of its parents are listed.
pub fn Garden.choose_flowering(edit self, plot: PlotNumber, numbers: [Int], is_netted: Bool) {
  claim fair_play.is_confined_to(plot, old self, self)
  claim @packets == old @packets
  claim succeeds
    == ((old self).has_plants(plot, numbers) and (not is_netted or Set.of(numbers).size <= 8))
  claim if fails { identical(self, old self) }

  // Every plant stays, with its genes. All that changes is whether this plot's plants flower, and
  // that a cross is dropped if a parent won't.
  claim @plants.size == (old @plants).size
  claim if succeeds {
    every at, plant in old @plants {
      is_flowering = if plant.plot == plot { numbers.has(plant.number) } else { plant.is_flowering }
      is_dropped = plant.plot == plot
        and plant.crossed_with is some(father)
        and not (numbers.has(plant.number) and numbers.has(father))
      @plants[at] == Plant {
        ..plant,
        is_flowering,
        crossed_with: if is_dropped { none } else { plant.crossed_with },
      }
    }
  }

  claim if succeeds { @nets.has(plot) == is_netted }
  claim every other: PlotNumber { other == plot or @nets.has(other) == (old @nets).has(other) }

  @check_plants(plot, numbers)
  if is_netted and Set.of(numbers).size > net_room { fail Refusal.net_too_small }

  @plants = @plants.map(plant => {
    if plant.plot == plot {
      is_flowering = numbers.has(plant.number)
      stays_crossed = is_flowering and plant.crossed_with is some(father) and numbers.has(father)
      Plant {
        ..plant,
        is_flowering,
        crossed_with: if stays_crossed { plant.crossed_with } else { none },
      }
    } else {
      plant
    }
  })

  @nets.retain(netted => netted != plot)
  if is_netted { @nets.push(plot) }
}

fn Garden.plant_in(self, plot: PlotNumber, number: Int) -> Plant {
  @plants.first_where(plant => plant.plot == plot and plant.number == number)
    else fail Refusal.no_such_plant
}

// Whether each cross's parents are in the plot, and pass `test`.
pub spec fn Garden.has_pairs(
  self,
  plot: PlotNumber,
  crosses: [HandCross],
  test: fn(Plant, Plant) -> Bool,
) -> Bool {
  every cross in crosses {
    any mother in @plants {
      mother.plot == plot and mother.number == cross.mother and any father in @plants {
        father.plot == plot and father.number == cross.father and test(mother, father)
      }
    }
  }
}

// The first refusal that any of the crosses earns.
pub spec fn Garden.refusal_for(self, plot: PlotNumber, crosses: [HandCross]) -> Refusal? {
  if not @has_pairs(plot, crosses, (_, _) => true) { return :no_such_plant }
  if not @has_pairs(plot, crosses, (a, b) => a.is_flowering and b.is_flowering) {
    return :not_flowering
  }

  if not @has_pairs(plot, crosses, (a, b) => pollen.flower_together(a, b)) { return :no_overlap }
  none
}

// Each check covers the whole list before the next begins, so the list's order doesn't matter.
fn Garden.check_crosses(self, plot: PlotNumber, crosses: [HandCross]) {
  claim if @refusal_for(plot, crosses) is some(refusal) { fails refusal } else { succeeds }

  pairs = crosses.map(cross => (@plant_in(plot, cross.mother), @plant_in(plot, cross.father)))
  if pairs.any(((mother, father)) => not (mother.is_flowering and father.is_flowering)) {
    fail Refusal.not_flowering
  }

  if pairs.any(((mother, father)) => mother.bloom().days_shared(father.bloom()) == 0) {
    fail Refusal.no_overlap
  }
}

// Replaces the plot's earlier hand crosses.
pub fn Garden.choose_crosses(edit self, plot: PlotNumber, crosses: HandCrosses) {
  claim fair_play.is_confined_to(plot, old self, self)
  claim @packets == old @packets and @nets == old @nets
  claim if (old self).refusal_for(plot, crosses) is some(refusal) {
    fails refusal
  } else {
    succeeds
  }

  claim if fails { identical(self, old self) }

  // Every plant stays as it was, except that this plot has just the crosses that were asked for.
  claim @plants.size == (old @plants).size
  claim every at, plant in old @plants {
    @plants[at] == Plant { ..plant, crossed_with: @plants[at].crossed_with }
  }

  claim if succeeds {
    every plant in @plants {
      if plant.plot == plot {
        every father: Int {
          (plant.crossed_with == father) == crosses.has(HandCross { mother: plant.number, father })
        }
      }
    }
  }

  @check_crosses(plot, crosses)
  @plants = @plants.map(plant => {
    if plant.plot == plot {
      Plant {
        ..plant,
        crossed_with: crosses.first_where(cross => cross.mother == plant.number)?.father,
      }
    } else {
      plant
    }
  })
}

// What happened when a season ended.
pub data Outcome { harvests: List<Harvest>, seeds_expired: Int, lost: List<Trait> }

// Ends the season. The flowers set seed, and the stored seed grows a season older.
pub fn Garden.close_season(edit self, edit rng: Rng) -> Outcome {
  claim fair_play.is_end_of_season(old self, self, result)

  var new_seeds = pollen.pollinate(@plants, @nets, edit rng)
  rng.shuffle(edit new_seeds)  // Sowing takes a packet's first seeds, which mustn't all be sisters.
  by_bees = harvest.fill_packets(new_seeds, @season, @packets_made + 1, edit rng)
  proof harvest.fair_seeds_fill_fair_packets(by_bees, new_seeds, @plants, @nets, @season)
  by_hand = hand_crosses.fill_packets(@plants, @season, @packets_made + by_bees.size + 1, edit rng)
  prove hand_crosses.is_harvest_of(by_hand, @plants, @season)
  spec ordinary = by_bees
  spec labeled = by_hand
  new_packets = by_bees + by_hand
  old_packets = seeds.aged(@packets, @season + 1)
  packets = old_packets + new_packets
  prove packets[old_packets.size..] == new_packets and packets[..old_packets.size] == old_packets
  prove packets[old_packets.size + ordinary.size..] == labeled

  prove every gone in @lost {
    every packet in new_packets {
      every seed in packet.seeds { not seed.genome.carries(gone) }
    }
  }

  prove every gone in @lost {
    every packet in old_packets {
      every seed in packet.seeds { not seed.genome.carries(gone) }
    }
  }

  // A cabbage dies once it has flowered, or else at the end of its second season.
  plants = @plants.filter(plant => not plant.is_flowering and plant.sown_in == @season)

  outcome = Outcome {
    harvests: new_packets.map(packet => harvest.describe(packet, new_seeds)),
    seeds_expired: seed_count(@packets) - seed_count(old_packets),
    lost: missing_traits(plants, packets).filter(missing => not @lost.has(missing)),
  }

  self = Garden {
    season: @season + 1,
    plants,
    nets: [],
    packets,
    lost: @lost + outcome.lost,
    borrowed: [0; plot_count],
    plants_made: @plants_made,
    packets_made: @packets_made + new_packets.size,
    noted_counts: Map(),
    keeps_counts: true,
  }

  outcome
}

// The game is over once there's nothing left to grow.
pub fn Garden.is_barren(self) -> Bool { @plants.is_empty() and seed_count(@packets) == 0 }

fn seed_count(packets: [Packet]) -> Int { packets.sum(packet => packet.seeds.size) }

fn missing_traits(plants: [Plant], packets: [Packet]) -> List<Trait> {
  claim every wanted: Trait {
    result.has(wanted) == not is_carried(wanted, plants, packets)
  }

  // With this, the proof needs no long search.
  prove every wanted: Trait { Trait.all[Int(wanted)] == wanted }
  Trait.all.filter(wanted => {
    not plants.any(plant => plant.genome.carries(wanted))
      and not packets.any(packet => packet.seeds.any(seed => seed.genome.carries(wanted)))
  })
}

pub spec fn is_carried(wanted: Trait, plants: [Plant], packets: [Packet]) -> Bool {
  (any plant in plants { plant.genome.carries(wanted) }) or any packet in packets {
    any seed in packet.seeds { seed.genome.carries(wanted) }
  }
}
