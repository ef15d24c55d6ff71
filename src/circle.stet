// A seed circle and its members.
import ./calendar { Calendar }
import ./garden { Garden, Outcome }
import ./plants { PlotNumber, plot_count }
import ./score { VarietyScore }

pub type CircleName = Text
  where 1 <= it.char_count() <= 80 and not it.is_blank(),
    "must have 1 to 80 characters, and not be blank"

// This is a type apart, since a circle that's already saved may have any name of the one above.
pub type NewCircleName = CircleName
  where not it.chars.any(can_garble), "must have no control characters"

// The controls, the line and paragraph separators, and the codes that reorder a run of text.
fn can_garble(char: Char) -> Bool {
  Int(char) is 0x00..=0x1F | 0x7F..=0x9F | 0x2028..=0x202E | 0x2066..=0x2069
}

pub data Member { id: Text, name: Text, plot: PlotNumber }

pub data Circle {
  name: CircleName,
  invitation: Text,  // Whoever has this code may join.
  members: List<Member>,
  garden: Garden,
  season_ends_at: Moment?,           // It's none once the game is over.
  points: Int = 0,                   // The total of all its seasons.
  calendar: Calendar = Calendar {},  // A circle that was saved without one is weekly.
}

// The record of a past season.
pub data Report { ended_at: Moment, outcome: Outcome, scores: List<VarietyScore> }

pub fn Circle.plot_of(self, member_id: Str) -> PlotNumber? {
  // The rules and the routes both call this, so only these claims would notice a mistake in it.
  claim (result is none) == every member in @members { member.id != member_id }
  claim if result is some(plot) {
    any member in @members { member.id == member_id and member.plot == plot }
  }

  @members.first_where(member => member.id == member_id)?.plot
}

// Newcomers fill the row from its start, so that everyone has neighbors.
pub fn Circle.first_free_plot(self) -> PlotNumber? {
  claim if result is some(plot) {
    every member in @members { member.plot != plot }
  }

  for plot in 1..=plot_count {
    if @members.all(member => member.plot != plot) { return plot }
  }

  none
}

// It's none if the open season needs no repair, or the game is over.
pub fn Circle.repaired_end(self, now: Moment) -> Moment? {
  @calendar.repaired_end(try @season_ends_at, now)
}
