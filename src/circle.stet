// A seed circle and its members.

pub const plot_count = 12

// The plots lie in one row, in the order of their numbers.
pub type PlotNumber = Int where 1 <= it <= plot_count

pub type CircleName = Text
  where 1 <= it.char_count() <= 80 and not it.is_blank(),
    "must have 1 to 80 characters, and not be blank"

pub data Member { id: Text, name: Text, plot: PlotNumber }

pub data Circle {
  name: CircleName,
  invitation: Text,  // Whoever has this code may join.
  members: List<Member>,
}

pub fn Circle.plot_of(self, member_id: Str) -> PlotNumber? {
  @members.first_where(member => member.id == member_id)?.plot
}
