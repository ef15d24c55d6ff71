// Drawn moves, and the steps on a garden that its tests and models share.
import random { Rng }
import ./garden { Garden, Refusal }
import ./hand_crosses { HandCross, HandCrosses }
import ./plants { Plant, PlantCount, PlotNumber }
import ./seeds { Packet }

// With only three plots, moves often meet.
pub type Plot = Int where 1 <= it <= 3

// A packet or a plant is named by its place, counted around, so that most moves find one.
pub type Move =
  | sow(Plot, u8, PlantCount)
  | flower(Plot, u8, Bool)
  | pull(Plot, u8)
  | cross(Plot, List<(u8, u8)>)
  | hold_back(Plot, u8, Bool)
  | give_up(Plot)
  | close

pub fn make_move(edit garden: Garden, move: Move, edit rng: Rng) {
  match move {
    :sow(plot, place, count) => garden.sow(plot, packet_at(garden, place), count)
    :flower(plot, count, is_netted) =>
      garden.choose_flowering(plot, last_plants(garden, plot, count), is_netted)
    :pull(plot, count) => garden.pull(plot, last_plants(garden, plot, count))
    :cross(plot, places) => garden.choose_crosses(plot, crosses_at(garden, plot, places))
    :hold_back(plot, place, is_held_back) =>
      garden.hold_back(plot, packet_at(garden, place), is_held_back)
    :give_up(plot) => garden.give_up(plot)
    :close => {
      before = seeds_stored(garden)
      outcome = garden.close_season(edit rng)
      harvested = outcome.harvests.sum(made => made.seeds)
      expect seeds_stored(garden) == before + harvested - outcome.seeds_expired
    }
  }
}

// Puts each run of moves in at a random place, for a test that needs more of what's seldom drawn.
pub fn mixed_in(drawn: [Move], runs: [List<Move>], edit rng: Rng) -> List<Move> {
  var mixed: List<List<Move>> = drawn.map(move => [move])
  for run in runs { mixed.insert(rng.below(mixed.size + 1), run) }
  mixed.flat_map(run => run)
}

fn seeds_stored(garden: Garden) -> Int { garden.packets.sum(packet => packet.seeds.size) }

fn packet_at(garden: Garden, place: u8) -> Int {
  if garden.packets.is_empty() { fail Refusal.no_such_packet }
  garden.packets[place % garden.packets.size].number
}

pub fn last_plants(garden: Garden, plot: Plot, count: u8) -> List<Int> {
  garden.plants_in(plot).last_items(count).map(plant => plant.number)
}

// Leaves out the pairs that would make it a bad request. Place 0 is a plant that doesn't exist.
pub fn crosses_at(garden: Garden, plot: Plot, places: [(u8, u8)]) -> HandCrosses {
  numbers = [0] + last_plants(garden, plot, 24)
  var crosses: HandCrosses = []
  for (first, second) in places {
    cross = HandCross {
      mother: numbers[first % numbers.size],
      father: numbers[second % numbers.size],
    }

    if HandCrosses.of(crosses + [cross]) is some(longer) { crosses = longer }
  }

  crosses
}

// Sows from a packet, and lets everything in the plot flower.
pub fn grow(
  edit garden: Garden,
  plot: PlotNumber,
  packet: Int,
  count: PlantCount,
  net: Bool = false,
) {
  garden.sow(plot, packet, count)
  garden.choose_flowering(plot, garden.plants_in(plot).map(plant => plant.number), net)
}

pub fn packet_numbered(garden: Garden, number: Int) -> Packet {
  garden.packets.first_where(packet => packet.number == number) else fail Refusal.no_such_packet
}

pub fn plant_numbered(garden: Garden, number: Int) -> Plant? {
  garden.plants.first_where(plant => plant.number == number)
}
