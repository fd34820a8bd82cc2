// Reads the lines that players type.

pub type Command = join(place: Text) | quit

const default_place = "gate"

// Returns none if the line isn't a command. Case and extra spaces don't matter.
pub fn parse(line: [u8]) -> Command? {
  text = (try line.utf8()).lower_ascii()
  match text.words().list() {
    ["join"] => :join(default_place)
    ["join", place] => :join(place)
    ["quit"] => :quit
    else => none
  }
}

expect parse("join") == :join("gate")
expect parse("  JOIN  Willow ") == :join("willow")
expect parse("quit") == :quit
expect parse("hello") is none
expect parse([255]) is none
