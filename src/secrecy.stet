// Proves that members learn nothing about hidden genes, or how long a seed will keep, until a
// season ends. Each proof takes two gardens that differ only in those. Nothing calls this code.
import ./circle { Circle }
import ./circle_routes { circle_view }
import ./garden { Garden, Refusal }
import ./genes { Genome, Trait, gene_count }
import ./hand_crosses { HandCrosses }
import ./plants { Plant, PlantCount, PlotNumber }
import ./plot_routes { plot_view }
import ./seed_routes { shelf_view }
import ./shelf_counts { carriers_in, follows_sowing, plants_showing }
import ./state { Seat }

// This doesn't call `shows`, or a `shows` that told too much would change the rule too.
spec fn shows_the_same(a: Genome, b: Genome) -> Bool {
  every at in 0..gene_count {
    min(a.from_mother[at], a.from_father[at]) == min(b.from_mother[at], b.from_father[at])
  }
}

spec fn is_lookalike(a: Plant, b: Plant) -> Bool {
  a == Plant { ..b, genome: a.genome } and shows_the_same(a.genome, b.genome)
}

spec fn are_lookalikes(a: [Plant], b: [Plant]) -> Bool {
  a.size == b.size and every at, plant in a { is_lookalike(plant, b[at]) }
}

// Each hand cross has the same noted counts in both, or else is as the last season's end counted
// it.
spec fn were_counted_alike(a: Garden, b: Garden) -> Bool {
  a.packets.size == b.packets.size and every at, packet in a.packets {
    a.noted_counts.get(packet.number) == b.noted_counts.get(packet.number)
      and if packet.parents is not none and not a.noted_counts.has(packet.number) {
        every heirloom in packet.variety.heirlooms() {
          carriers_in(packet, heirloom.kind) == carriers_in(b.packets[at], heirloom.kind)
        }
      }
  }
}

// The gardens may differ in the genes that their plants hide, and in everything about their seeds
// but how many each packet has, and has had sown, and the carriers that each hand cross had as the
// season began.
pub spec fn look_alike(a: Garden, b: Garden) -> Bool {
  a.season == b.season
    and a.nets == b.nets
    and a.lost == b.lost
    and a.borrowed == b.borrowed
    and a.plants_sown() == b.plants_sown()
    and are_lookalikes(a.plants, b.plants)
    and were_counted_alike(a, b)
    and a.packets.size == b.packets.size
    and every at, packet in a.packets {
      other = b.packets[at]
      packet.has_label_of(other)
        and packet.is_held_back == other.is_held_back
        and packet.seeds.size == other.seeds.size
        and packet.has_counts_of(other)
    }
}

// These three views are all that a route shows of a garden. Add a claim for each new one.
pub proof fn views_keep_secrets(id: Str, circle: Circle, other: Garden, plot: PlotNumber) {
  require look_alike(circle.garden, other)
  claim shelf_view(circle) == shelf_view(Circle { ..circle, garden: other })
  claim plot_view(Seat { circle, plot })
    == plot_view(Seat { circle: Circle { ..circle, garden: other }, plot })
  claim circle_view(id, circle) == circle_view(id, Circle { ..circle, garden: other })

  filters_keep_lookalikes(circle.garden.plants, other.plants, plant => plant.plot == plot)
  prove every at, plant in circle.garden.plants { plant.bloom() == other.plants[at].bloom() }
  prove every at, plant in circle.garden.plants_in(plot) {
    plot_routes.plant_view(plant) == plot_routes.plant_view(other.plants_in(plot)[at])
  } by {
    lookalikes_have_one_view(plant, other.plants_in(plot)[at])
  }

  lookalikes_have_one_list_of_crosses(circle.garden.plants_in(plot), other.plants_in(plot))
  filters_keep_lookalikes(
    circle.garden.plants,
    other.plants,
    plant => plant.is_flowering and not plant.is_bagged(),
  )
  prove circle_routes.seen_in_flower(circle.garden) == circle_routes.seen_in_flower(other)
}

proof fn lookalikes_have_one_view(a: Plant, b: Plant) {
  require is_lookalike(a, b)
  claim plot_routes.plant_view(a) == plot_routes.plant_view(b)
}

proof fn lookalikes_have_one_list_of_crosses(a: [Plant], b: [Plant]) {
  require are_lookalikes(a, b)
  claim hand_crosses.among(a) == hand_crosses.among(b)

  if a.size > 0 {
    lookalikes_have_one_list_of_crosses(a[..a.size - 1], b[..b.size - 1])
  }
}

proof fn filters_keep_lookalikes(a: [Plant], b: [Plant], keep: fn(Plant) -> Bool) {
  require are_lookalikes(a, b), every at, plant in a { keep(plant) == keep(b[at]) }
  claim are_lookalikes(a.filter(keep), b.filter(keep))

  if a.size > 0 {
    filters_keep_lookalikes(a[..a.size - 1], b[..b.size - 1], keep)
  }
}

// Each move gets the same refusal in both gardens, or none, and they still look alike afterward. So
// no run of moves and views can tell them apart. Add a proof for each new move.

fn refusal_of(move: fn() fails Refusal) -> Refusal? {
  move() catch refusal { return refusal }
  none
}

// Sowing is meant to reveal the traits that a seed shows, and nothing else about it.
spec fn would_come_up_alike(a: Garden, b: Garden) -> Bool {
  a.packets.size == b.packets.size and every at, packet in a.packets {
    others = b.packets[at].seeds
    packet.seeds.size == others.size
      and every i, seed in packet.seeds { shows_the_same(seed.genome, others[i].genome) }
  }
}

pub fn sowing_keeps_secrets(
  edit a: Garden,
  edit b: Garden,
  plot: PlotNumber,
  packet: Int,
  count: PlantCount,
) -> Bool fails nothing {
  proved require look_alike(a, b)
  claim result
  claim if would_come_up_alike(old a, old b) { look_alike(a, b) and would_come_up_alike(a, b) }

  proof filters_keep_lookalikes(a.plants, b.plants, plant => plant.plot == plot)
  spec was_a = a
  spec was_b = b
  is_same =
    refusal_of(() => a.sow(plot, packet, count)) == refusal_of(() => b.sow(plot, packet, count))

  prove is_same
  prove a.plants.size == b.plants.size and a.borrowed == b.borrowed
  prove if would_come_up_alike(was_a, was_b) { are_lookalikes(a.plants, b.plants) }
  prove if a.plants.size > was_a.plants.size and would_come_up_alike(was_a, was_b) {
    were_counted_alike(a, b)
  } by {
    sowings_are_counted_alike(was_a, was_b, a, b, packet)
  }

  is_same
}

proof fn sowings_are_counted_alike(
  was_a: Garden,
  was_b: Garden,
  a: Garden,
  b: Garden,
  number: Int,
) {
  require look_alike(was_a, was_b), are_lookalikes(a.plants, b.plants)
  require follows_sowing(was_a, a, number), follows_sowing(was_b, b, number)
  claim were_counted_alike(a, b)

  spec sown_from = was_a.plants.size
  lookalikes_show_alike(a.plants[sown_from..], b.plants[sown_from..])
}

proof fn lookalikes_show_alike(a: [Plant], b: [Plant]) {
  require are_lookalikes(a, b)
  claim every wanted: Trait { plants_showing(a, wanted) == plants_showing(b, wanted) }

  if a.size > 0 { lookalikes_show_alike(a[..a.size - 1], b[..b.size - 1]) }
}

pub fn pulling_keeps_secrets(
  edit a: Garden,
  edit b: Garden,
  plot: PlotNumber,
  numbers: [Int],
) -> Bool fails nothing {
  proved require look_alike(a, b)
  claim result and look_alike(a, b)

  proof filters_keep_lookalikes(
    a.plants,
    b.plants,
    plant => not (plant.plot == plot and numbers.has(plant.number)),
  )
  refusal_of(() => a.pull(plot, numbers)) == refusal_of(() => b.pull(plot, numbers))
}

pub fn choosing_keeps_secrets(
  edit a: Garden,
  edit b: Garden,
  plot: PlotNumber,
  numbers: [Int],
  is_netted: Bool,
) -> Bool fails nothing {
  proved require look_alike(a, b)
  claim result and look_alike(a, b)

  prove a.has_plants(plot, numbers) == b.has_plants(plot, numbers)
  refusal_of(() => a.choose_flowering(plot, numbers, is_netted))
    == refusal_of(() => b.choose_flowering(plot, numbers, is_netted))
}

pub fn crossing_keeps_secrets(
  edit a: Garden,
  edit b: Garden,
  plot: PlotNumber,
  crosses: HandCrosses,
) -> Bool fails nothing {
  proved require look_alike(a, b)
  claim result and look_alike(a, b)

  prove a.refusal_for(plot, crosses) == b.refusal_for(plot, crosses)
  refusal_of(() => a.choose_crosses(plot, crosses))
    == refusal_of(() => b.choose_crosses(plot, crosses))
}

pub fn holding_back_keeps_secrets(
  edit a: Garden,
  edit b: Garden,
  plot: PlotNumber,
  packet: Int,
  is_held_back: Bool,
) -> Bool fails nothing {
  proved require look_alike(a, b)
  claim result and look_alike(a, b)

  refusal_of(() => a.hold_back(plot, packet, is_held_back))
    == refusal_of(() => b.hold_back(plot, packet, is_held_back))
}

pub fn giving_up_keeps_secrets(edit a: Garden, edit b: Garden, plot: PlotNumber) fails nothing {
  proved require look_alike(a, b)
  claim look_alike(a, b)

  a.give_up(plot)
  b.give_up(plot)
}
