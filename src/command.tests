expect parse("join") == :join("gate")
expect parse("  JOIN  Willow ") == :join("willow")
expect parse(" Rejoin  abcDEF234567") == :rejoin("ABCDEF234567")
expect parse("start") == :start(false)
expect parse("Start  afternoon") == :start(true)
expect parse("start evening") fails :unknown
expect parse("brush 12") == :brush(none, 12)
expect parse("brush plum 3") == :brush("PLUM", 3)
expect parse("write  third \t is   hot ") == :write(copy "THIRD IS HOT".bytes)
expect parse("need") == :need(none, WhatIf {})
expect parse("need bench") == :need("BENCH", WhatIf {})
expect parse("need 2 warm") == :need("2", WhatIf { heat: :warm })
expect parse("need 2 12:09") == :need("2", WhatIf { arrival: 9 })
expect parse(" NEED  6  Hot  12:59 ") == :need("6", WhatIf { heat: :hot, arrival: 59 })
expect parse("") == :look
expect parse("quit") == :quit
expect parse("hello") fails :unknown
expect parse([255]) fails :unknown

test "drops are a whole number from 1 up" {
  expect parse(
    "brush {each("", "0", "-5", "1.5", "plum", "1 2 3", "9".repeat(30))}"
  ) fails :bad_brush
}

test "a what-if follows a word, and has a heat, a time or both, in that order" {
  rest = each("12:09", "-1", "1 2", "1 tepid", "1 hot hot", "1 12:09 hot", "1 hot 12:09 12:10")
  expect parse("need {rest}") fails :bad_need
}

test "a time is written as the clock shows it" {
  time = each("9", "12:", "12:9", "12:009", "12:+9", "12:-0", "12:60", "12.09", "1:09", "13:00")
  expect parse("need 1 {each("", "hot")} {time}") fails :bad_need
}

test "a hint can't be empty, or hold anything but plain characters" {
  bytes: List<u8> = each([], [27, '[', '2', 'J'], [127], [255], copy "水".bytes)
  expect parse(concat(["write ", bytes])) fails :bad_hint
}

// No two of these are the same letter. The last four are 柳 and 池 in GBK, and é and è in Latin-1.
const letters: List<List<u8>> = ["a", "e", "é", "è", "и", "й", "柳", "池", "7", "\u{fffd}"].map(
  letter => copy letter.bytes
) + [[0xc1, 0xf8], [0xb3, 0xd8], [0xe9], [0xe8]]

fn spell(picks: [Size]) -> List<u8> { picks.flat_map(pick => copy letters[pick % letters.size]) }

fn place_of(word: [u8]) -> Text? {
  :join(place) = (parse(concat(["join ", word])) catch _ { return none }) else return none
  place
}

test "words that differ by a letter never lead to the same place" (
  before: List<Size>,
  after: List<Size>,
) {
  places = letters.filter_map(letter => place_of(spell(before) + letter + spell(after)))
  expect Set.of(places).size == places.size
}

// The last two are İ as two characters, and what its lower case is by Unicode's default rules.
const forms_of_i: [Str] = ["I", "İ", "ı", "i", "I\u{307}", "i\u{307}"]

// An acute and a circumflex go above a letter, and a dot below and an ogonek go under it.
const accents: [Str] = ["\u{301}", "\u{302}", "\u{323}", "\u{328}"]

test "every form of I leads to the same place, in any word and under any accents" (
  before: List<Size>,
  marks: List<Size>,
  after: List<Size>,
) {
  on_it = marks.map(pick => accents[pick % accents.size]).join("")
  (start, end) = (spell(before).utf8_lossy(), spell(after).utf8_lossy())
  place = place_of("{start}i{on_it}{end}")
  expect place is not none and (place == place_of("{start}i{end}")) == marks.is_empty()
  for form in forms_of_i {
    word = "{start}{form}{on_it}{end}"
    for typed in [word, unicode.nfc(word), unicode.nfd(word)] { expect place_of(typed) == place }
  }
}

test "a dot still matters over any other letter, or over another accent" {
  word = each("z", "iz", "j", "í", "iç")
  expect place_of("{word}\u{307}") != place_of(word)
}

test "names that Unicode's default rules take as one lead to the same place" (picks: List<Size>) {
  awkward = "Iiİıíịﬁßςǅᾳ\u{307}\u{301}\u{323}".char_list()
  var word = "x"
  for pick in picks { word.push_char(awkward[pick % awkward.size]) }
  for other in [unicode.upper(word), unicode.lower(word), unicode.nfc(word), unicode.nfd(word)] {
    if unicode.name_key(other) == unicode.name_key(word) {
      expect place_of(other) == place_of(word)
    }
  }
}
