// Whole games, which show that the numbers in the rules still reward careful seed saving.
import random
import ./garden { Garden }
import ./plants { PlotNumber, net_room, plot_room }
import ./score
import ./varieties { Variety }

type Strategy =
  | never_net
  | net_three_plants
  | net_eight_plants
  // Only true-looking plants flower, and a plot is open when its neighbors are netted.
  | take_turns

fn Strategy.tend(self, edit garden: Garden, plot: PlotNumber, variety: Variety) {
  wanted = match self {
    :net_three_plants => 3
    :net_eight_plants => net_room
    :never_net | :take_turns => plot_room
  }

  for packet in garden.packets.filter(packet => packet.variety == variety).reversed() {
    count = min(wanted - garden.plants_in(plot).size, packet.seeds.size)
    if count > 0 { garden.sow(plot, packet.number, count) }
  }

  is_netted = match self {
    :never_net => false
    :net_three_plants | :net_eight_plants => true
    :take_turns => (plot + garden.season) % 3 != 0
  }

  var chosen = garden.plants_in(plot)
  if self is :take_turns {
    chosen.retain(plant => variety.hallmarks().all(mark => plant.genome.shows(mark.gene) == mark))
  }

  if is_netted { chosen.truncate(net_room) }
  garden.choose_flowering(plot, chosen.map(plant => plant.number), is_netted)
  garden.pull(
    plot,
    garden.plants_in(plot).filter(plant => not plant.is_flowering).map(plant => plant.number),
  )
}

data Ending { points: Int, traits_lost: Int }

// Four members keep a variety each for fifteen seasons. Returns the totals of five such games.
fn play(strategy: Strategy) -> Ending {
  var ending = Ending { points: 0, traits_lost: 0 }
  for seed in 0..5 {
    var rng = random.new(seed), garden = Garden(edit rng)
    for _ in 0..15 {
      for at, variety in Variety.all { strategy.tend(edit garden, at + 1, variety) }
      _ = garden.close_season(edit rng)
    }

    ending.points += score.total(score.score_garden(garden))
    ending.traits_lost += garden.lost.size
  }

  ending
}

test "drift ruins open plots, small harvests lose traits, and taking turns does best" {
  (open, three) = (play(:never_net), play(:net_three_plants))
  (eight, turns) = (play(:net_eight_plants), play(:take_turns))
  expect open.points < three.points < eight.points < turns.points
  expect three.traits_lost > eight.traits_lost > turns.traits_lost
}
