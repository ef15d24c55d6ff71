// The plots, and the plants that stand in them.
import ./genes { Genome }
import ./varieties { Variety }

pub const plot_count = 12

// The plots lie in one row, in the order of their numbers.
pub type PlotNumber = Int where 1 <= it <= plot_count

pub const plot_room = 24

pub type PlantCount = Int where 1 <= it <= plot_room

pub data Plant {
  number: Int,
  plot: PlotNumber,
  variety: Variety,
  packet: Int,  // The number of the packet that it was sown from.
  sown_in: Int,
  genome: Genome,
}
