// How many carriers the shelf gives a hand cross's packet. The seeds are counted as a season
// begins. A count that then followed each sowing would tell what the seedling hides, so within the
// season it goes only by what the plants show.
import ./circle { Report }
import ./garden { Garden }
import ./plants { Plant }
import ./score { Carriers }
import ./seeds { Packet }

pub fn count_seeds(packet: Packet) -> List<Carriers> {
  score.count_carriers(packet.variety, packet.seeds.map(seed => seed.genome))
}

pub fn after_sowing(counts: [Carriers], seedlings: [Plant], seeds_left: Size) -> List<Carriers> {
  counts.map(counted => {
    shown = seedlings.count(plant => plant.genome.shows(counted.name.gene) == counted.name)
    Carriers { name: counted.name, carriers: min(counted.carriers - shown, seeds_left) }
  })
}

// The counts for a garden that was saved before the shelf had any, perhaps in mid-season. `reports`
// are the latest ones, from the last.
pub fn recover(garden: Garden, reports: [Report]) -> Map<Int, List<Carriers>> {
  var counts = Map<Int, List<Carriers>>()
  scores = score.score_garden(garden)
  for packet in garden.packets {
    if packet.parents is none { continue }
    seedlings = garden.plants.filter(
      plant => plant.packet == packet.number and plant.sown_in == garden.season
    )

    // A plant that's been pulled up left no trace but a smaller population. It may have been sown
    // from this packet, and then counting the rest would tell what it hid.
    at = Int(packet.variety)
    began_with = if scores[at].population == reports[0].scores[at].population {
      genomes = packet.seeds.map(seed => seed.genome) + seedlings.map(plant => plant.genome)
      score.count_carriers(packet.variety, genomes)
    } else {
      harvests = reports[garden.season - 1 - packet.harvested_in].outcome.harvests
      harvests.first_where(made => made.packet == packet.number)?.heirlooms
        else panic("a cross's report has its counts")
    }

    counts[packet.number] = after_sowing(began_with, seedlings, packet.seeds.size)
  }

  counts
}
