// This serves only gardens that were saved before the shelf had counts, perhaps in mid-season.
part of garden

// Notes counts for every hand cross until the open season ends, even one that seems not to
// have been sown from, since such a garden has no record of that. `reports` are by season.
pub fn Garden.recover_counts(edit self, reports: Map<Int, Report>) {
  @noted_counts = recovered_counts(self, reports)
  @keeps_counts = true
}

fn recovered_counts(garden: Garden, reports: Map<Int, Report>) -> Map<Int, List<Carriers>> {
  claim shelf_counts.cover_shelf(result, garden.packets)

  var counts = Map<Int, List<Carriers>>()
  scores = score.score_garden(garden)
  for packet in garden.packets {
    if packet.parents is none { continue }
    seedlings = garden.plants.filter(
      plant => plant.packet == packet.number and plant.sown_in == garden.season
    )

    // A plant that's been pulled up left no trace but a smaller population. It may have been sown
    // from this packet, and then counting the rest would tell what it hid.
    last_report = reports.get(garden.season - 1) else panic("a cross comes from a past season")
    is_none_pulled =
      population_in(scores, packet.variety) == population_in(last_report.scores, packet.variety)
    began_with = if is_none_pulled {
      genomes = packet.seeds.map(seed => seed.genome) + seedlings.map(plant => plant.genome)
      score.count_carriers(packet.variety, genomes)
    } else {
      counts_at_harvest(packet, reports)
    }

    left = shelf_counts.after_sowing(began_with, seedlings, packet.seeds.size)
    if left.any(
      counted => counted.carriers < packet.seeds.count(seed => seed.genome.carries(counted.name))
    ) {
      panic("a packet has gained no carrier since its harvest")
    }

    counts[packet.number] = left
  }

  counts
}

fn population_in(scores: [VarietyScore], variety: Variety) -> Int {
  scores.first_where(scored => scored.variety == variety)?.population
    else panic("every variety is scored")
}

fn counts_at_harvest(packet: Packet, reports: Map<Int, Report>) -> List<Carriers> {
  report = reports.get(packet.harvested_in) else panic("a packet's season has a report")
  report.outcome.harvests.first_where(made => made.packet == packet.number)?.heirlooms
    else panic("a cross's report has its counts")
}
