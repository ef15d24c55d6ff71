// The four invented cabbages that a circle sets out to keep.
import json { Json }
import random { Rng }
import ./genes { Form, Gene, Genome, Trait, gene_count }

// Color, leaf and head are a variety's hallmarks, which all of its founding seed has in common.
pub table Variety | title: Str              | color: Trait | leaf: Trait | head: Trait {
  roxa            | "Roxa do Côa"           | :purple      | :ribbed     | :flat_headed
  frisada         | "Frisada das Berlengas" | :sea_blue    | :frilled    | :pointed
  nevoa           | "Couve da Névoa"        | :green       | :smooth     | :open_headed
  dourada         | "Dourada de São Nunca"  | :golden      | :blistered  | :round_headed
}

pub Variety is Json

pub fn Variety.hallmarks(self) -> [Trait; 3] { [@color, @leaf, @head] }

// A trait that varies within a variety, and its share of that gene in the founding seed.
pub data Heirloom { kind: Trait, percent: Size }

// Each variety has two rare traits that no other has. One shows in any plant that carries it, and
// the other stays hidden until a plant has it from both parents.
pub fn Variety.heirlooms(self) -> List<Heirloom> {
  shares: List<(Trait, Size)> = match self {
    :roxa => [
      (:blooms_earliest, 40),
      (:blooms_early, 60),
      (:mild, 35),
      (:nutty, 60),
      (:honeyed, 5),
      (:stout, 80),
      (:slender, 20),
      (:frost_hardy, 30),
      (:tender, 70),
      (:white_petals, 3),
      (:yellow_petals, 97),
    ]
    :frisada => [
      (:blooms_early, 50),
      (:blooms_late, 50),
      (:mild, 15),
      (:nutty, 85),
      (:stout, 45),
      (:slender, 50),
      (:branching, 5),
      (:salt_hardy, 3),
      (:tender, 97),
      (:yellow_petals, 25),
      (:cream_petals, 75),
    ]
    :nevoa => [
      (:blooms_early, 15),
      (:blooms_late, 85),
      (:mild, 70),
      (:nutty, 30),
      (:walking_stick, 3),
      (:slender, 97),
      (:frost_hardy, 75),
      (:tender, 25),
      (:yellow_petals, 40),
      (:cream_petals, 55),
      (:apricot_petals, 5),
    ]
    :dourada => [
      (:blooms_late, 30),
      (:blooms_latest, 70),
      (:peppery, 3),
      (:mild, 97),
      (:stout, 25),
      (:slender, 75),
      (:frost_hardy, 15),
      (:tender, 80),
      (:drought_hardy, 5),
      (:yellow_petals, 60),
      (:cream_petals, 40),
    ]
  }

  shares.map(((kind, percent)) => Heirloom { kind, percent })
}

// With a hundred seeds, each percent is exactly two copies of a gene.
const founding_seeds = 100

// Every copy of one gene in a variety's founding seed, in a random order.
fn Variety.founding_copies(self, gene: Gene, edit rng: Rng) -> List<Form> {
  var copies = List<Form>()
  for hallmark in @hallmarks() {
    if hallmark.gene == gene { copies.grow_by(2 * founding_seeds, hallmark.form) }
  }

  for heirloom in @heirlooms() {
    if heirloom.kind.gene == gene { copies.grow_by(2 * heirloom.percent, heirloom.kind.form) }
  }

  rng.shuffle(edit copies)
  copies
}

// The copies are dealt out and not drawn, so that no circle starts without a rare trait.
pub fn Variety.founding_genomes(self, edit rng: Rng) -> List<Genome> {
  blank = Genome { from_mother: [0; gene_count], from_father: [0; gene_count] }
  var genomes = List.filled(founding_seeds, blank)
  for gene in Gene.all {
    copies = @founding_copies(gene, edit rng)
    for at in 0..founding_seeds {
      genomes[at].from_mother[Int(gene)] = copies[2 * at]
      genomes[at].from_father[Int(gene)] = copies[2 * at + 1]
    }
  }

  genomes
}
