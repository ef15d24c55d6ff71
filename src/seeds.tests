const genome = Genome { from_mother: [0; 8], from_father: [0; 8] }

test "ageing keeps identical seeds, each in its own packet, to the end of their last season" {
  (twin, stale) = (Seed { genome, last_season: 3 }, Seed { genome, last_season: 2 })
  first = Packet {
    number: 5,
    variety: :roxa,
    harvested_in: 1,
    keeper: 1,
    seeds: [twin, stale, twin],
  }

  second = Packet { ..first, number: 6, keeper: 2, is_held_back: true, seeds: [twin] }
  expect aged([first, second], 2) == [first, second]
  expect aged([first, second], 3) == [Packet { ..first, seeds: [twin, twin] }, second]
  expect aged([first, second], 4).is_empty()
}
