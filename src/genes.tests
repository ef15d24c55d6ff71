expect Gene.all.size == gene_count

// `shows` finds a trait by its place in the table.
expect Trait.all.all(listed => Int(listed) == 4 * Int(listed.gene) + listed.form)

const hybrid = Genome { from_mother: [3; gene_count], from_father: [0; gene_count] }

test "a hidden trait is carried, and isn't shown" {
  expect hybrid.shows(:color) == :purple
  expect hybrid.carries(:purple) and hybrid.carries(:golden) and not hybrid.carries(:green)
}

test "two hybrids show a hidden trait in a quarter of their seed, and two in a sixteenth" {
  var rng = random.new(1)
  seeds = List.filled_by(16_000, _ => cross(hybrid, hybrid, edit rng))
  golden = seeds.filter(seed => seed.shows(:color) == :golden)
  expect 3_800 < golden.size < 4_200
  expect 900 < golden.count(seed => seed.shows(:leaf) == :smooth) < 1_100
}
