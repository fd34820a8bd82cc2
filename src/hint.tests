fn after_drying(text: Str, minutes: Int, seed: Int) -> Text {
  var hint = Hint { author: :heron, letters: copy text.bytes }, rng = random.new(seed)
  for _ in 0..minutes { hint.dry(edit rng) }
  hint.letters.utf8_lossy()
}

expect water_in("THIRD IS HOT") == 10
expect after_drying("HOT", 1, 0) == "   "
expect after_drying("THIRD IS HOT", 4, 0).is_blank()

test "THIRD IS HOT may read as the spec has it, a minute later" {
  expect List.filled_by(1000, seed => after_drying("THIRD IS HOT", 1, seed)).has("TH RD  S  OT")
}

test "any letter may be the one that lasts" {
  lasting = List.filled_by(100, seed => after_drying("AB CD", 1, seed))
  expect Set.of(lasting).keys().sorted() == ["    D", "   C ", " B   ", "A    "]
}
