// The plots, and the plants that stand in them.
import json { Json }
import ./genes { Genome }
import ./varieties { Variety }

pub const plot_count = 12

// The plots lie in one row, in the order of their numbers.
pub type PlotNumber = Int where 1 <= it <= plot_count

pub const plot_room = 24
pub const net_room = 8  // The most plants that may flower under a net.

pub type PlantCount = Int where 1 <= it <= plot_room

pub data Plant {
  number: Int,
  plot: PlotNumber,
  variety: Variety,
  packet: Int,  // The number of the packet that it was sown from.
  sown_in: Int,
  genome: Genome,
  is_flowering: Bool = false,  // Whether its gardener lets it flower this season.
}

// The days of the season on which a plant is in flower, including the last.
pub data Bloom { first_day: Int, last_day: Int }
pub Bloom is Json

// There's one for each form of the bloom gene, and each shares three days with the next.
const blooms = [
  Bloom { first_day: 1, last_day: 10 },
  Bloom { first_day: 8, last_day: 17 },
  Bloom { first_day: 15, last_day: 24 },
  Bloom { first_day: 22, last_day: 31 },
]

// When the plant would flower, if it's let.
pub fn Plant.bloom(self) -> Bloom { blooms[@genome.shows(:bloom).form] }
