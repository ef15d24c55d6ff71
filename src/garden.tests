// Sows from a packet, and lets everything in the plot flower.
fn Garden.grow(edit self, plot: PlotNumber, packet: Int, count: PlantCount, net: Bool = false) {
  @sow(plot, packet, count)
  @choose_flowering(plot, @plants_in(plot).map(plant => plant.number), net)
}

fn Garden.packet(self, number: Int) -> Packet { @packets[@place_of_packet(number)] }

test "each plot harvests a packet of each variety that flowered in it" {
  var rng = random.new(1), garden = Garden(edit rng)
  garden.grow(1, 1, 12)
  garden.grow(1, 4, 10)  // These two never flower together.
  garden.grow(2, 2, 8, net: true)
  harvests = garden.close_season(edit rng).harvests

  expect harvests.map(made => (made.packet, made.plot, made.variety, made.mothers, made.seeds))
    == [(5, 1, :roxa, 12, 48), (6, 1, :dourada, 10, 40), (7, 2, :frisada, 8, 24)]
  expect harvests.all(made => made.fathered_by_other_plots == 0)
  expect garden.packet(7).keeper == 2 and garden.packet(7).harvested_in == 1
  expect garden.plants.is_empty() and garden.nets.is_empty() and garden.season == 2
}

test "a neighbor's pollen gets into the seed, unless either plot is netted" {
  var rng = random.new(1), garden = Garden(edit rng)
  netted = each(0, 1, 2)
  garden.grow(1, 1, if netted == 1 { 8 } else { 24 }, net: netted == 1)
  garden.grow(2, 2, if netted == 2 { 8 } else { 24 }, net: netted == 2)
  harvest = garden.close_season(edit rng).harvests[0]

  crossed = garden.packet(5).seeds.count(seed => seed.genome.carries(:sea_blue))
  expect (crossed > 0) == (netted == 0)
  expect harvest.fathered_by_other_plots == crossed
  expect harvest.fathered_by_other_varieties == crossed
}

test "a plant that isn't let flower stands for one more season" {
  var rng = random.new(1), garden = Garden(edit rng)
  garden.sow(1, 1, 24)
  expect garden.close_season(edit rng).harvests.is_empty() and garden.plants.size == 24
  expect garden.sow(1, 1, 1) fails :no_room

  garden.choose_flowering(1, [1, 2, 3], is_netted: false)
  expect garden.close_season(edit rng).harvests[0].mothers == 3 and garden.plants.is_empty()
}

test "stored seed keeps for two to five seasons" {
  var rng = random.new(1), garden = Garden(edit rng)
  expired = List.filled_by(5, _ => garden.close_season(edit rng).seeds_expired)
  expect expired[0] == 0 and expired[1..].all(count => 70 < count < 130)
  expect expired.sum() == 400 and garden.packets.is_empty()
}

test "a trait isn't lost while one standing plant carries it" {
  var rng = random.new(1), garden = Garden(edit rng)
  for _ in 1..5 { _ = garden.close_season(edit rng) }
  garden.sow(1, 1, 1)
  last_plant = garden.plants[0].genome

  // The last of the founding seed expires in the fifth season.
  _ = garden.close_season(edit rng)
  expect garden.packets.is_empty()
  expect Trait.all.all(wanted => garden.lost.has(wanted) != last_plant.carries(wanted))

  expect garden.close_season(edit rng).lost
    == Trait.all.filter(wanted => last_plant.carries(wanted))
  expect garden.close_season(edit rng).lost.is_empty() and garden.lost.size == 32
}

// Plays one plot of Roxa from its latest seed, and says whether its rare hidden trait survives.
fn keeps_honeyed(seed: Int, plant_count: PlantCount) -> Bool {
  var rng = random.new(seed), garden = Garden(edit rng)
  for _ in 0..6 {
    packet = garden.packets.last_where(packet => packet.variety == :roxa) else panic("no Roxa")
    garden.grow(1, packet.number, plant_count)
    _ = garden.close_season(edit rng)
  }

  not garden.lost.has(:honeyed)
}

test "small harvests lose a rare trait more often than large ones" {
  small = List.filled_by(40, seed => keeps_honeyed(seed, 4)).count(kept => kept)
  large = List.filled_by(40, seed => keeps_honeyed(seed, 24)).count(kept => kept)
  expect small < 16 and large > 24
}
