import ./genes { Gene }
import ./moves { Move, grow, make_move, packet_numbered }

test "each plot harvests a packet of each variety that flowered in it" {
  var rng = random.new(1), garden = Garden(edit rng)
  grow(edit garden, 1, 1, 12)
  grow(edit garden, 1, 4, 10)  // These two never flower together.
  grow(edit garden, 2, 2, 8, net: true)
  harvests = garden.close_season(edit rng).harvests

  expect harvests.map(made => (made.packet, made.plot, made.variety, made.mothers, made.seeds))
    == [(5, 1, :roxa, 12, 48), (6, 1, :dourada, 10, 40), (7, 2, :frisada, 8, 24)]
  expect harvests.all(made => made.fathered_by_other_plots == 0)
  expect packet_numbered(garden, 7).keeper == 2 and packet_numbered(garden, 7).harvested_in == 1
  expect garden.plants.is_empty() and garden.nets.is_empty() and garden.season == 2
}

test "a neighbor's pollen gets into the seed, unless either plot is netted" {
  var rng = random.new(1), garden = Garden(edit rng)
  netted = each(0, 1, 2)
  grow(edit garden, 1, 1, if netted == 1 { 8 } else { 24 }, net: netted == 1)
  grow(edit garden, 2, 2, if netted == 2 { 8 } else { 24 }, net: netted == 2)
  harvest = garden.close_season(edit rng).harvests[0]

  crossed = packet_numbered(garden, 5).seeds.count(seed => seed.genome.carries(:sea_blue))
  expect (crossed > 0) == (netted == 0)
  expect harvest.fathered_by_other_plots == crossed
  expect harvest.fathered_by_other_varieties == crossed
}

test "a cross's report counts the seeds that hide a trait, and not those of other packets" {
  var rng = random.new(each(0..20)), garden = Garden(edit rng)
  grow(edit garden, 1, 1, 24)
  for edit plant in garden.plants {
    plant.genome.from_mother[Int(Gene.flavor)] = Trait.nutty.form
    plant.genome.from_father[Int(Gene.flavor)] = Trait.nutty.form
  }

  // Plant 1 shows honeyed, and plant 2 hides it.
  garden.plants[0].genome.from_mother[Int(Gene.flavor)] = Trait.honeyed.form
  for at in 0..2 {
    garden.plants[at].genome.from_father[Int(Gene.flavor)] = Trait.honeyed.form
  }

  garden.choose_crosses(1, [(3, 1), (4, 2), (5, 6)].map(((mother, father)) => HandCross {
    mother,
    father,
  }))

  harvests = garden.close_season(edit rng).harvests

  honeyed =
    harvests.map(made => made.heirlooms?.first_where(each => each.name == :honeyed)?.carriers)
  hiding = packet_numbered(garden, 7).seeds
    .count(seed => seed.genome.from_father[Int(Gene.flavor)] == Trait.honeyed.form)
  expect honeyed == [none, 6, hiding, 0]
  expect packet_numbered(garden, 6).seeds.all(seed => seed.genome.shows(:flavor) == :nutty)
}

test "a plant that isn't let flower stands for one more season" {
  var rng = random.new(1), garden = Garden(edit rng)
  garden.sow(1, 1, 24)
  expect garden.close_season(edit rng).harvests.is_empty() and garden.plants.size == 24
  expect garden.sow(1, 1, 1) fails :no_room

  garden.choose_flowering(1, [1, 2, 3], is_netted: false)
  expect garden.close_season(edit rng).harvests[0].mothers == 3 and garden.plants.is_empty()
}

test "stored seed keeps for two to five seasons" {
  var rng = random.new(1), garden = Garden(edit rng)
  expired = List.filled_by(5, _ => garden.close_season(edit rng).seeds_expired)
  expect expired[0] == 0 and expired[1..].all(count => 70 < count < 130)
  expect expired.sum() == 400 and garden.packets.is_empty()
}

test "a trait isn't lost while one standing plant carries it" {
  var rng = random.new(1), garden = Garden(edit rng)
  for _ in 1..5 { _ = garden.close_season(edit rng) }
  garden.sow(1, 1, 1)
  last_plant = garden.plants[0].genome

  // The last of the founding seed expires in the fifth season.
  _ = garden.close_season(edit rng)
  expect garden.packets.is_empty()
  expect Trait.all.all(wanted => garden.lost.has(wanted) != last_plant.carries(wanted))

  expect garden.close_season(edit rng).lost
    == Trait.all.filter(wanted => last_plant.carries(wanted))
  expect garden.close_season(edit rng).lost.is_empty() and garden.lost.size == 32
}

// Plays one plot of Roxa from its latest seed, and says whether its rare hidden trait survives.
fn keeps_honeyed(seed: Int, plant_count: PlantCount) -> Bool {
  var rng = random.new(seed), garden = Garden(edit rng)
  for _ in 0..6 {
    packet = garden.packets.last_where(packet => packet.variety == :roxa) else panic("no Roxa")
    grow(edit garden, 1, packet.number, plant_count)
    _ = garden.close_season(edit rng)
  }

  not garden.lost.has(:honeyed)
}

test "small harvests lose a rare trait more often than large ones" {
  small = List.filled_by(40, seed => keeps_honeyed(seed, 4)).count(kept => kept)
  large = List.filled_by(40, seed => keeps_honeyed(seed, 24)).count(kept => kept)
  expect small < 16 and large > 24
}

// This reads the genes by itself, to check `carries` too.
fn traits_present(garden: Garden) -> List<Trait> {
  genomes = garden.plants.map(plant => plant.genome)
    + garden.packets.flat_map(packet => packet.seeds.map(seed => seed.genome))

  var is_present = [false; 32]
  for genome in genomes {
    for gene in 0..8 {
      is_present[4 * gene + genome.from_mother[gene]] = true
      is_present[4 * gene + genome.from_father[gene]] = true
    }
  }

  Trait.all.filter(listed => is_present[Int(listed)])
}

test "no run of moves overfills a plot or a net, reuses a number or misreports a loss" (
  seed: u8,
  drawn: List<Move>,
) {
  var rng = random.new(seed), garden = Garden(edit rng)
  for move in drawn {
    before = copy garden
    make_move(edit garden, move, edit rng) catch _ { expect garden == before }

    for plot in 1..=3 {
      plants = garden.plants_in(plot)
      expect plants.size <= 24
      if garden.nets.has(plot) { expect plants.count(plant => plant.is_flowering) <= 8 }
    }

    expect Set.of(garden.plants.map(plant => plant.number)).size == garden.plants.size
    expect Set.of(garden.packets.map(packet => packet.number)).size == garden.packets.size
    if move is :close {
      present = traits_present(garden)
      expect Trait.all.all(listed => garden.lost.has(listed) != present.has(listed))
    }
  }
}

// Only this module can build a Garden, so this does it for another module's tests.
pub fn with_contents(garden: Garden, plants: List<Plant>, packets: List<Packet>) -> Garden {
  Garden { ..garden, plants, packets }
}
