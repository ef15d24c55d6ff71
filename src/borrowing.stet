// Proves the limits on borrowing of a whole season, however many moves it has. The claims count the
// plants that came up, so they don't trust the garden's own counts. Nothing here runs.
import ./fair_play { is_end_of_season, is_move }
import ./garden { Garden, Outcome }
import ./plants { Plant, PlotNumber }
import ./seeds { Packet }

// A run is the states that a garden is saved in, one after another, within a season.
spec fn is_run(run: [Garden]) -> Bool {
  run.size > 0 and every at in 1..run.size { is_move(run[at - 1], run[at]) }
}

spec fn seedlings(was: Garden, now: Garden) -> [Plant] {
  now.plants[min(was.plants.size, now.plants.size)..]
}

// Every plant that came up, including those that were pulled up again.
spec fn sown_during(run: [Garden]) -> [Plant] {
  if run.size < 2 { return [] }
  sown_during(run[..run.size - 1]) + seedlings(run[run.size - 2], run[run.size - 1])
}

spec fn borrowed_by(plot: PlotNumber, sown: [Plant], shelf: [Packet]) -> Int {
  sown.count(plant => {
    plant.plot == plot
      and not any packet in shelf { packet.number == plant.packet and packet.keeper == plot }
  })
}

spec fn taken_by_others(packet: Packet, sown: [Plant]) -> Int {
  sown.count(plant => plant.packet == packet.number and packet.keeper != plant.plot)
}

pub proof fn no_plot_borrows_more_than_48(run: [Garden], plot: PlotNumber) {
  require is_run(run)
  claim borrowed_by(plot, sown_during(run), run[0].packets) <= 48

  allowance_counts_every_loan(run, plot)
}

// `at` is the place of one of the packets that were harvested as `last_season` ended.
pub proof fn others_take_at_most_half_of_a_harvest(
  last_season: Garden,
  outcome: Outcome,
  run: [Garden],
  at: Int,
) {
  require is_run(run), is_end_of_season(last_season, run[0], outcome)
  require run[0].packets.size - outcome.harvests.size <= at < run[0].packets.size
  claim 2 * taken_by_others(run[0].packets[at], sown_during(run)) <= run[0].packets[at].seeds.size

  share_counts_every_loan(run, at)
}

proof fn labels_stay(run: [Garden]) {
  require is_run(run)
  claim run[run.size - 1].season == run[0].season
  claim run[run.size - 1].packets.size == run[0].packets.size
  claim every at, packet in run[0].packets { run[run.size - 1].packets[at].has_label_of(packet) }

  if run.size > 1 { labels_stay(run[..run.size - 1]) }
}

proof fn allowance_counts_every_loan(run: [Garden], plot: PlotNumber) {
  require is_run(run)
  claim run[0].borrowed[plot - 1] + borrowed_by(plot, sown_during(run), run[0].packets)
    == run[run.size - 1].borrowed[plot - 1]

  if run.size > 1 {
    labels_stay(run[..run.size - 1])
    allowance_counts_every_loan(run[..run.size - 1], plot)
    move_counts_its_plots_loans(run[run.size - 2], run[run.size - 1], plot, run[0].packets)
  }
}

proof fn move_counts_its_plots_loans(was: Garden, now: Garden, plot: PlotNumber, shelf: [Packet]) {
  require is_move(was, now), shelf.size == was.packets.size
  require every at, packet in shelf { was.packets[at].has_label_of(packet) }
  claim was.borrowed[plot - 1] + borrowed_by(plot, seedlings(was, now), shelf)
    == now.borrowed[plot - 1]
}

proof fn share_counts_every_loan(run: [Garden], at: Int) {
  require is_run(run), 0 <= at < run[0].packets.size

  spec first = run[0].packets[at]

  require first.sown == 0 and first.lent == 0 and run[0].season == first.harvested_in + 1
  require first.keeper is not none or first.seeds.is_empty()

  claim at < run[run.size - 1].packets.size
  spec last = run[run.size - 1].packets[at]
  claim last.lent == taken_by_others(first, sown_during(run))
  claim last.seeds.size + last.sown == first.seeds.size
  claim 2 * last.lent <= first.seeds.size

  if run.size > 1 {
    labels_stay(run[..run.size - 1])
    share_counts_every_loan(run[..run.size - 1], at)
    move_counts_its_packets_loans(run[run.size - 2], run[run.size - 1], at, first)
  }
}

proof fn move_counts_its_packets_loans(was: Garden, now: Garden, at: Int, packet: Packet) {
  require is_move(was, now), 0 <= at < was.packets.size, was.packets[at].has_label_of(packet)
  claim was.packets[at].lent + taken_by_others(packet, seedlings(was, now)) == now.packets[at].lent
}
