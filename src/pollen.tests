import ./genes { Form, gene_count }

// Plants that flower, from each one's plot and its form of the bloom gene.
fn plants_at(places: [(PlotNumber, Form)]) -> List<Plant> {
  List.filled_by(places.size, at => {
    (plot, form) = places[at]
    genome = Genome { from_mother: [form; gene_count], from_father: [form; gene_count] }
    Plant { number: at, plot, variety: :roxa, packet: 1, sown_in: 1, genome, is_flowering: true }
  })
}

fn seeds_set(plants: [Plant], nets: [PlotNumber] = []) -> Int {
  var rng = random.new(1)
  pollinate(plants, nets, edit rng).size
}

test "a plant needs a partner that flowers with it" {
  expect seeds_set([]) == 0
  expect seeds_set(plants_at([(1, 0)])) == 0
  expect seeds_set(plants_at([(1, 0), (1, 2)])) == 0
  expect seeds_set(plants_at([(1, 0), (1, 1)])) == 8

  var pair = plants_at([(1, 0), (1, 0)])
  pair[each(0, 1)].is_flowering = false
  expect seeds_set(pair) == 0
}

test "pollen drifts two plots, and not through a net in either direction" {
  expect seeds_set(plants_at([(1, 0), (3, 0)])) == 8
  expect seeds_set(plants_at([(1, 0), (4, 0)])) == 0
  expect seeds_set(plants_at([(1, 0), (2, 0)]), nets: [each(1, 2)]) == 0
  expect seeds_set(plants_at([(1, 0), (3, 0)]), nets: [2]) == 8
  expect seeds_set(plants_at([(1, 0), (1, 0)]), nets: [1]) == 6
}

test "the bees leave a bagged plant alone, and visit one that's only a father" {
  var plants = plants_at([(1, 0), (1, 0), (2, 0)]), rng = random.new(1)
  plants[0].crossed_with = 1
  expect seeds_set(plants[..2]) == 0
  expect pollinate(plants, [], edit rng)
      .map(new_seed => (new_seed.mother.number, new_seed.father.number))
    == List.filled(4, (1, 2)) + List.filled(4, (2, 1))
}

test "fathers are drawn by nearness, and by the days of flowering that they share" {
  // The first plant's pollen is weighted 10 × 20, 3 × 20, 10 × 3 and 10 × 1, which is 300 in all.
  plants = plants_at([(1, 0), (1, 0), (1, 1), (2, 0), (3, 0)])
  var rng = random.new(1), sired = [0; 5]
  for _ in 0..3_000 {
    for new_seed in pollinate(plants, [], edit rng) {
      if new_seed.mother.number == 0 { sired[new_seed.father.number] += 1 }
    }
  }

  expect sired[0] == 0
  for (father, expected) in [(1, 8_000), (2, 2_400), (3, 1_200), (4, 400)] {
    expect (sired[father] - expected).abs() < 4 * expected.isqrt()
  }
}

test "a pick never lands on a weight of zero, and can land on any other" {
  var rng = random.new(1)
  picks = List.filled_by(100, _ => pick([0, 1, 0, 1, 0], edit rng))
  expect picks.has(1) and picks.has(3) and picks.all(at => at == 1 or at == 3)
}

test "a hidden late bloom gene doesn't let an early plant new_seed with a late one" {
  var pair = plants_at([(1, 0), (1, 3)])
  if each(true, false) {
    pair[0].genome.from_mother = [3; gene_count]
  } else {
    pair[0].genome.from_father = [3; gene_count]
  }

  expect seeds_set(pair) == 0
}
