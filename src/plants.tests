import ./genes { Form, gene_count }

fn days_in_flower(from_mother: Form, from_father: Form) -> (Int, Int) {
  genome = Genome { from_mother: [from_mother; gene_count], from_father: [from_father; gene_count] }
  bloom = Plant { number: 1, plot: 1, variety: :roxa, packet: 1, sown_in: 1, genome }.bloom()
  (bloom.first_day, bloom.last_day)
}

test days_in_flower {
  0, 3 => (1, 10)
  2, 1 => (8, 17)
  2, 2 => (15, 24)
  3, 3 => (22, 31)
}
