// Reads the lines that players type.
import unicode
import ./deal { Minute }
import ./game { Drops, WhatIf }
import ./hint { Letters }
import ./stone { Heat }
import ./token { Token }

// `stone` is a word of the verse or a stone's number. Without it, the next word is meant.
pub type Command =
  | join(place: Text)
  | rejoin(Token)
  | start(begins_afternoon: Bool)
  | brush(stone: Text?, drops: Drops)
  | write(Letters)
  | wait
  | need(stone: Text?, what_if: WhatIf)
  | look
  | help
  | quit

pub type Mistake = unknown | bad_place | bad_brush | bad_hint | bad_need

const default_place = "gate"

// Case and extra spaces don't matter, so the gaps in a hint can't carry a message for free.
pub fn parse(line: [u8]) -> Command fails Mistake {
  text = line.utf8_lossy().upper_ascii()
  words = text.words().list()
  match words {
    ["JOIN"] => :join(default_place)
    ["JOIN", _] if line.utf8() is none => fail Mistake.bad_place
    ["JOIN", place] => :join(place_key(place))
    ["REJOIN", ..] => :rejoin(words[1..].join(" "))
    ["START"] => :start(false)
    ["START", "AFTERNOON"] => :start(true)
    ["BRUSH", drops] => :brush(none, parse_drops(drops))
    ["BRUSH", stone, drops] => :brush(stone, parse_drops(drops))
    ["BRUSH", ..] => fail Mistake.bad_brush
    ["WRITE"] => fail Mistake.bad_hint
    ["WRITE", ..] =>
      :write(Letters.of(words[1..].join(" ").into_bytes()) else fail Mistake.bad_hint)
    ["WAIT"] => :wait
    ["NEED"] => :need(none, WhatIf {})
    ["NEED", stone, ..] if is_word_or_number(stone) => :need(stone, parse_what_if(words[2..]))
    ["NEED", ..] => fail Mistake.bad_need
    [] | ["LOOK"] => :look
    ["HELP"] => :help
    ["QUIT"] => :quit
    else => fail Mistake.unknown
  }
}

const dot_above: Char = '\u{307}'

// Names with the same key are one place. Unicode's own key keeps ı apart from i, and turns İ into i
// and a dot, so this makes both of those a plain i.
fn place_key(name: Str) -> Text {
  var key = "", is_over_i = false
  for c in unicode.nfd(unicode.name_key(name)).replace("ı", "i").chars {
    if is_over_i and c == dot_above { continue }
    key.push_char(c)
    is_over_i = c == 'i' or (is_over_i and is_sorted_before_dot(c))
  }

  unicode.nfc(key)
}

// Unicode puts some marks between a letter and its dot, such as those that go under the letter.
fn is_sorted_before_dot(mark: Char) -> Bool {
  unicode.nfd("{dot_above}{mark}") == "{mark}{dot_above}"
}

fn parse_drops(text: Str) -> Drops {
  Drops.of(text.to_int() else fail Mistake.bad_brush) else fail Mistake.bad_brush
}

fn is_word_or_number(text: Str) -> Bool {
  text.bytes.all(byte => byte.is_letter()) or text.bytes.all(byte => byte.is_digit())
}

fn parse_what_if(words: [Str]) -> WhatIf {
  heat = Heat.from_name((words.first() else return WhatIf {}).lower_ascii())
  match words[if heat is none { 0 } else { 1 }..] {
    [] => WhatIf { heat }
    [time] => WhatIf { heat, arrival: parse_time(time) else fail Mistake.bad_need }
    else => fail Mistake.bad_need
  }
}

// A time is written as the clock shows it.
fn parse_time(text: Str) -> Minute? {
  digits = try text.strip_prefix("12:")
  if digits.size == 2 { Minute.of(try digits.parse_digits(10)) } else { none }
}
