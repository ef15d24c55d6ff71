test "a new name may have any character but those that the rules list, anywhere in it" {
  var refused = List<Int>()
  for code in 0..=0x10FFFF {
    char = Char.of(u32(code)) else continue
    accepted =
      ["{char}ab", "a{char}b", "ab{char}"].count(name => NewCircleName.of(name) is not none)
    expect accepted is 0 | 3
    if accepted == 0 { refused.push(code) }
  }

  listed = [(0x0000, 0x001F), (0x007F, 0x009F), (0x2028, 0x202E), (0x2066, 0x2069)]
  expect refused
    == listed.flat_map(((first, last)) => List.filled_by(last - first + 1, i => first + i))
}
