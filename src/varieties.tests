test "a variety's shares of each gene add up" {
  var rng = random.new(1)
  expect each(Variety.all).founding_copies(each(Gene.all), edit rng).size == 2 * founding_seeds
}

test "the founding seed has every trait, and each variety its own hallmarks" (seed: u32) {
  var rng = random.new(seed), everything = List<Genome>()
  for variety in Variety.all {
    genomes = variety.founding_genomes(edit rng)
    for hallmark in variety.hallmarks() {
      expect genomes.all(genome => genome.shows(hallmark.gene) == hallmark)
      expect not everything.any(other => other.carries(hallmark))
    }

    everything.extend(genomes)
  }

  expect Trait.all.all(wanted => everything.any(genome => genome.carries(wanted)))
}
