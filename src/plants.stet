// The plots, and the plants that stand in them.
import json { Json }
import ./genes { Gene, Genome, Trait }
import ./varieties { Variety }

pub const plot_count = 12

// The plots lie in one row, in the order of their numbers.
pub type PlotNumber = Int where 1 <= it <= plot_count

pub const plot_room = 24
pub const net_room = 8  // The most plants that may flower under a net.

pub type PlantCount = Int where 1 <= it <= plot_room

pub data Plant {
  number: Int,
  plot: PlotNumber,
  variety: Variety,
  packet: Int,  // The number of the packet that it was sown from.
  sown_in: Int,
  genome: Genome,
  is_flowering: Bool = false,  // Whether its gardener lets it flower this season.
  crossed_with: Int? = none,   // The father's number, if it's the mother of a hand cross.
}

// The traits that it shows, and never those that it hides.
pub fn Plant.traits(self) -> List<Trait> { Gene.all.map(gene => @genome.shows(gene)) }

// The mother of a hand cross is bagged, so the bees neither bring her pollen nor take hers.
pub fn Plant.is_bagged(self) -> Bool { @crossed_with is not none }

pub spec fn Plant.is_of(self, plot: PlotNumber?, variety: Variety) -> Bool {
  plot == @plot and variety == @variety
}

// The days of the season on which a plant is in flower, including the last.
pub data Bloom { first_day: Int, last_day: Int }
pub Bloom is Json

// There's one for each form of the bloom gene, and each shares three days with the next.
const blooms = [
  Bloom { first_day: 1, last_day: 10 },
  Bloom { first_day: 8, last_day: 17 },
  Bloom { first_day: 15, last_day: 24 },
  Bloom { first_day: 22, last_day: 31 },
]

// The earlier of a plant's two bloom genes decides. The four forms open a week apart, from day 1,
// and each lasts ten days. This reads the genes itself, so a slip in `bloom` can't change it too.
pub spec fn Plant.could_flower_on(self, day: Int) -> Bool {
  at = Int(Gene.bloom)
  weeks_late = min(Int(@genome.from_mother[at]), Int(@genome.from_father[at]))
  7 * weeks_late < day <= 7 * weeks_late + 10
}

// When the plant would flower, if it's let.
pub fn Plant.bloom(self) -> Bloom {
  claim every day: Int {
    (result.first_day <= day <= result.last_day) == @could_flower_on(day)
  }

  blooms[@genome.shows(:bloom).form]
}

pub fn Bloom.days_shared(self, other: Bloom) -> Int {
  max(min(@last_day, other.last_day) - max(@first_day, other.first_day) + 1, 0)
}
