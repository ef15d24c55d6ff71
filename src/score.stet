// How well a circle is keeping its varieties distinct and diverse.
import json { Json }
import ./garden { Garden }
import ./genes { Genome, Trait }
import ./varieties { Variety }

// An heirloom trait counts in full once this many plants and seeds carry it.
const safe_carriers = 20

pub data Carriers { name: Trait, carriers: Size }

pub data VarietyScore {
  variety: Variety,
  population: Int,  // Its living plants and viable seeds.
  distinct: Int,
  diverse: Int,
  points: Int,
  heirlooms: List<Carriers>,
}

pub VarietyScore is Json

// A cross that looks right still isn't true, since its seed would show what it hides.
fn is_true_to(genome: Genome, variety: Variety) -> Bool {
  // So crossing two varieties can't keep both.
  claim every other: Variety {
    if result and other != variety {
      every hallmark in other.hallmarks() { not genome.carries(hallmark) }
    }
  }

  variety.hallmarks().all(hallmark => {
    at = Int(hallmark.gene)
    genome.from_mother[at] == hallmark.form and genome.from_father[at] == hallmark.form
  })
}

fn percent(part: Int, whole: Int) -> Int {
  if whole == 0 { 0 } else { 100 * part / whole }
}

// How many of the population carry each of the variety's heirlooms, shown or hidden.
pub fn count_carriers(variety: Variety, population: [Genome]) -> List<Carriers> {
  variety.heirlooms().map(heirloom => Carriers {
    name: heirloom.kind,
    carriers: population.count(genome => genome.carries(heirloom.kind)),
  })
}

fn score_variety(variety: Variety, population: [Genome]) -> VarietyScore {
  heirlooms = count_carriers(variety, population)
  distinct = percent(population.count(genome => is_true_to(genome, variety)), population.size)
  safety = heirlooms.sum(heirloom => min(heirloom.carriers, safe_carriers))
  diverse = percent(safety, safe_carriers * heirlooms.size)

  // They're multiplied, so that neither can make up for the lack of the other.
  points = distinct * diverse / 100
  VarietyScore { variety, population: population.size, distinct, diverse, points, heirlooms }
}

fn population_of(garden: Garden, variety: Variety) -> List<Genome> {
  var genomes = garden.plants.filter(plant => plant.variety == variety).map(plant => plant.genome)
  for packet in garden.packets {
    if packet.variety == variety { genomes.extend(packet.seeds.map(seed => seed.genome)) }
  }

  genomes
}

pub fn score_garden(garden: Garden) -> List<VarietyScore> {
  Variety.all.map(variety => score_variety(variety, population_of(garden, variety)))
}

pub fn total(scores: [VarietyScore]) -> Int { scores.sum(score => score.points) }
