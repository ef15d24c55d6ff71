// How many carriers the shelf gives a hand cross's packet. The seeds are counted as a season
// begins. A count that then followed each sowing would tell what the seedling hides, so within the
// season it goes only by what the plants show.
import ./plants { Plant }
import ./score { Carriers }
import ./seeds { Packet }

pub fn count_seeds(packet: Packet) -> List<Carriers> {
  score.count_carriers(packet.variety, packet.seeds.map(seed => seed.genome))
}

pub fn after_sowing(counts: [Carriers], seedlings: [Plant], seeds_left: Size) -> List<Carriers> {
  counts.map(counted => {
    shown = seedlings.count(plant => plant.genome.shows(counted.name.gene) == counted.name)
    Carriers { name: counted.name, carriers: min(counted.carriers - shown, seeds_left) }
  })
}
