expect parse("join") == :join("GATE")
expect parse("  JOIN  Willow ") == :join("WILLOW")
expect parse("brush 12") == :brush(none, 12)
expect parse("brush plum 3") == :brush("PLUM", 3)
expect parse("write  third \t is   hot ") == :write(copy "THIRD IS HOT".bytes)
expect parse("") == :look
expect parse("quit") == :quit
expect parse("hello") fails :unknown
expect parse([255]) fails :unknown

test "drops are a whole number from 1 up" {
  expect parse(
    "brush {each("", "0", "-5", "1.5", "plum", "1 2 3", "9".repeat(30))}"
  ) fails :bad_brush
}

test "a hint can't be empty, or hold anything but plain characters" {
  bytes: List<u8> = each([], [27, '[', '2', 'J'], [127], [255], copy "水".bytes)
  expect parse(concat(["write ", bytes])) fails :bad_hint
}
