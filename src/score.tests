import random

// Two Roxa plants that carry ten of its eleven heirlooms between them, and lack only honeyed.
const pair = [
  Genome { from_mother: [0, 2, 3, 0, 1, 1, 1, 0], from_father: [0, 2, 3, 0, 1, 1, 1, 0] },
  Genome { from_mother: [0, 2, 3, 1, 2, 2, 2, 1], from_father: [0, 2, 3, 1, 2, 2, 2, 1] },
]

fn marks(population: [Genome]) -> (Int, Int, Int) {
  score = score_variety(:roxa, population)
  (score.distinct, score.diverse, score.points)
}

fn pairs(count: Size) -> List<Genome> { List.filled_by(2 * count, i => pair[i % 2]) }

test "diversity counts each heirloom's carriers, up to twenty" {
  expect marks([]) == (0, 0, 0)
  expect marks(pairs(10)) == (100, 45, 45)
  expect marks(pairs(20)) == (100, 90, 90)
  expect marks(pairs(500)) == (100, 90, 90)
  expect marks(List.filled(500, pair[0])) == (100, 45, 45)
}

test "one foreign gene makes a plant untrue, even if it's hidden" {
  var population = pairs(20)
  for edit genome in population[..10] {
    if each(true, false) { genome.from_father[0] = 3 } else { genome.from_mother[2] = 0 }
  }

  expect marks(population) == (75, 90, 67)
}

test "a variety is scored on its plants as well as its seeds" {
  var rng = random.new(1), garden = Garden(edit rng)
  before = score_garden(garden)
  expect before.all(score => score.population == 100 and score.distinct == 100)
  garden.sow(1, 2, 24)
  expect score_garden(garden) == before

  garden.pull(1, [1, 2, 3])
  expect score_garden(garden).map(score => score.population) == [100, 97, 100, 100]
}
