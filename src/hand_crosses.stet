// The crosses that a gardener makes by hand.
import json { Json }

const max_crosses = 3

// Both parents are in the gardener's own plot, and are named by their numbers.
pub data HandCross { mother: Int, father: Int }
pub HandCross is Json

// One plot's crosses for a season.
pub type HandCrosses = List<HandCross>
  where is_well_formed(it),
    "must be at most 3 crosses, each with a mother of its own and another plant as father"

fn is_well_formed(crosses: [HandCross]) -> Bool {
  crosses.size <= max_crosses and crosses.all(cross => {
    cross.mother != cross.father and crosses.count(other => other.mother == cross.mother) == 1
  })
}
