// Whole games, which show that the numbers in the rules still reward careful seed saving.
import random
import ./garden { Garden }
import ./genes { Trait }
import ./hand_crosses { HandCross, HandCrosses }
import ./plants { PlotNumber, net_room, plot_room }
import ./score
import ./seeds { Packet }
import ./varieties { Variety }

type Strategy =
  | never_net
  | net_three_plants
  | net_eight_plants
  // Only true-looking plants flower, and a plot is open when its neighbors are netted.
  | take_turns

fn Strategy.tend(self, edit garden: Garden, plot: PlotNumber, variety: Variety) {
  wanted = match self {
    :net_three_plants => 3
    :net_eight_plants => net_room
    :never_net | :take_turns => plot_room
  }

  ordinary = garden.packets.filter(packet => packet.variety == variety and packet.parents is none)
  for packet in ordinary.reversed() {
    count = min(wanted - garden.plants_in(plot).size, packet.seeds.size)
    if count > 0 { garden.sow(plot, packet.number, count) }
  }

  is_netted = match self {
    :never_net => false
    :net_three_plants | :net_eight_plants => true
    :take_turns => (plot + garden.season) % 3 != 0
  }

  var chosen = garden.plants_in(plot)
  if self is :take_turns {
    chosen.retain(plant => variety.hallmarks().all(mark => plant.genome.shows(mark.gene) == mark))
  }

  if is_netted { chosen.truncate(net_room) }
  garden.choose_flowering(plot, chosen.map(plant => plant.number), is_netted)
  garden.pull(
    plot,
    garden.plants_in(plot).filter(plant => not plant.is_flowering).map(plant => plant.number),
  )
}

data Ending { points: Int, traits_lost: Int }

// Four members keep a variety each for fifteen seasons. Returns the totals of five such games.
fn play(strategy: Strategy) -> Ending {
  var ending = Ending { points: 0, traits_lost: 0 }
  for seed in 0..5 {
    var rng = random.new(seed), garden = Garden(edit rng)
    for _ in 0..15 {
      for at, variety in Variety.all { strategy.tend(edit garden, at + 1, variety) }
      _ = garden.close_season(edit rng)
    }

    ending.points += score.total(score.score_garden(garden))
    ending.traits_lost += garden.lost.size
  }

  ending
}

test "drift ruins open plots, small harvests lose traits, and taking turns does best" {
  (open, three) = (play(:never_net), play(:net_three_plants))
  (eight, turns) = (play(:net_eight_plants), play(:take_turns))
  expect open.points < three.points < eight.points < turns.points
  expect three.traits_lost > eight.traits_lost > turns.traits_lost
}

// The rare trait that each variety hides.
const hidden_traits: [Trait; 4] = [:honeyed, :branching, :apricot_petals, :drought_hardy]

fn carriers_on_shelf(garden: Garden, packet: Packet, wanted: Trait) -> Int {
  garden.heirlooms_of(packet)?.first_where(counted => counted.name == wanted)?.carriers else 0
}

// Takes turns, and follows README.md's way to rescue a trait. It goes only by what a member sees.
fn rescue(edit garden: Garden, plot: PlotNumber, variety: Variety, wanted: Trait) {
  families = garden.packets.filter(
    packet => packet.keeper == plot and carriers_on_shelf(garden, packet, wanted) > 0
  )
  oldest =
    garden.packets.first_where(packet => packet.variety == variety and packet.seeds.size >= 6)
  best = families.max_by(packet => carriers_on_shelf(garden, packet, wanted)) else oldest
  if best is some(packet) { garden.sow(plot, packet.number, min(packet.seeds.size, 6)) }
  Strategy.take_turns.tend(edit garden, plot, variety)

  // Plants that show the trait come first, and then that family, since they were sown first.
  parents = garden.plants_in(plot).sorted_by(plant => not plant.traits().has(wanted))
  crosses = parents.first_items(6)
    .chunks(2)
    .filter(pair => pair.size == 2 and pair[0].bloom().days_shared(pair[1].bloom()) > 0)
    .map(pair => HandCross { mother: pair[0].number, father: pair[1].number })
  garden.choose_crosses(plot, HandCrosses.of(crosses) else panic("the pairs are distinct"))
}

// Returns how many hidden traits were lost in twenty games of sixteen seasons, out of 80.
fn hidden_traits_lost(crosses_by_hand: Bool) -> Int {
  var lost = 0
  for seed in 0..20 {
    var rng = random.new(seed), garden = Garden(edit rng)
    for _ in 0..16 {
      for at, variety in Variety.all {
        if crosses_by_hand {
          rescue(edit garden, at + 1, variety, hidden_traits[at])
        } else {
          Strategy.take_turns.tend(edit garden, at + 1, variety)
        }
      }

      _ = garden.close_season(edit rng)
    }

    lost += hidden_traits.count(hidden => garden.lost.has(hidden))
  }

  lost
}

test "following the carriers by hand saves hidden traits that careful circles lose" {
  expect hidden_traits_lost(crosses_by_hand: false) > 40
  expect hidden_traits_lost(crosses_by_hand: true) < 8
}
