// A cabbage's genes, the traits that they show, and how a seed inherits them.
import json { Json }
import random { Rng }

// Stored genomes are laid out in this order, so don't change it.
pub type Gene = color | leaf | head | bloom | flavor | stem | hardiness | petals

pub const gene_count = 8

// A gene comes in four forms. Of the two that a cabbage has, the lower hides the higher.
pub type Form = u8 where it < 4

pub table Trait   | gene: Gene | form: Form {
  purple          | :color     | 0
  sea_blue        | :color     | 1
  green           | :color     | 2
  golden          | :color     | 3
  frilled         | :leaf      | 0
  blistered       | :leaf      | 1
  ribbed          | :leaf      | 2
  smooth          | :leaf      | 3
  open_headed     | :head      | 0
  round_headed    | :head      | 1
  pointed         | :head      | 2
  flat_headed     | :head      | 3
  blooms_earliest | :bloom     | 0
  blooms_early    | :bloom     | 1
  blooms_late     | :bloom     | 2
  blooms_latest   | :bloom     | 3
  peppery         | :flavor    | 0
  mild            | :flavor    | 1
  nutty           | :flavor    | 2
  honeyed         | :flavor    | 3
  walking_stick   | :stem      | 0
  stout           | :stem      | 1
  slender         | :stem      | 2
  branching       | :stem      | 3
  salt_hardy      | :hardiness | 0
  frost_hardy     | :hardiness | 1
  tender          | :hardiness | 2
  drought_hardy   | :hardiness | 3
  white_petals    | :petals    | 0
  yellow_petals   | :petals    | 1
  cream_petals    | :petals    | 2
  apricot_petals  | :petals    | 3
}

pub Trait is Json

// One form of each gene, as in a grain of pollen.
pub type Gamete = [Form; gene_count]

pub data Genome { from_mother: Gamete, from_father: Gamete }

// Whether the cabbage has the trait in its genes, shown or hidden.
pub fn Genome.carries(self, wanted: Trait) -> Bool {
  // The claims about losses call this too, so this one goes by the table's order and not its
  // columns.
  claim result == any at in 0..gene_count {
    Int(wanted) == 4 * at + @from_mother[at] or Int(wanted) == 4 * at + @from_father[at]
  }

  at = Int(wanted.gene)
  @from_mother[at] == wanted.form or @from_father[at] == wanted.form
}

// The trait that a gardener sees.
pub fn Genome.shows(self, gene: Gene) -> Trait {
  claim result.gene == gene and @carries(result)
  claim every other: Trait {
    if other.gene == gene and @carries(other) { result.form <= other.form }
  }

  Trait.all[4 * Int(gene) + min(@from_mother[Int(gene)], @from_father[Int(gene)])]
}

pub spec fn Genome.could_give(self, gamete: Gamete) -> Bool {
  every at in 0..gene_count {
    gamete[at] == @from_mother[at] or gamete[at] == @from_father[at]
  }
}

// Of each pair of genes, one is the mother's and the other is the father's.
pub spec fn Genome.is_child_of(self, mother: Genome, father: Genome) -> Bool {
  mother.could_give(@from_mother) and father.could_give(@from_father)
}

// Each gene is passed on by the toss of its own coin.
fn Genome.gamete(self, edit rng: Rng) -> Gamete {
  claim @could_give(result)

  var gamete = @from_mother
  for at in 0..gene_count {
    if rng.below(2) == 1 { gamete[at] = @from_father[at] }
  }

  gamete
}

pub fn cross(mother: Genome, father: Genome, edit rng: Rng) -> Genome {
  claim result.is_child_of(mother, father)

  // No trait comes from nowhere.
  claim every passed: Trait {
    if result.carries(passed) { mother.carries(passed) or father.carries(passed) }
  }

  Genome { from_mother: mother.gamete(edit rng), from_father: father.gamete(edit rng) }
}
