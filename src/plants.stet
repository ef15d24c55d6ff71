// The plots, and the plants that stand in them.

pub const plot_count = 12

// The plots lie in one row, in the order of their numbers.
pub type PlotNumber = Int where 1 <= it <= plot_count
