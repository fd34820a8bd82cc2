// Reads what players were sent, for the tests in src/ and for run.stet. It knows no rule of the
// game and does no sum, so that each model keeps its own.

// The rest of each line that starts with `label`.
pub fn lines_after(label: Str, screen: Str) -> List<Text> {
  screen.lines().filter_map(line => line.strip_prefix(label)).map(rest => "{rest.trim()}")
}

// The rest of the only line that starts with `label`, as words without their commas.
pub fn words_after(label: Str, screen: Str) -> List<Text> {
  [rest] = lines_after(label, screen) else panic("not just one '{label}' in: {screen}")
  rest.words().map(word => "{word.trim_chars(",")}")
}

pub fn number_after(label: Str, screen: Str) -> Int {
  words_after(label, screen)[0].to_int() else panic("no number after '{label}' in: {screen}")
}

// The bucket's level when the clock showed `time`.
pub fn drops_at(time: Str, screen: Str) -> Int { number_after("{time}   ", screen) }

pub fn drops_to_spare(ending: Str) -> Int { number_after("Every letter was wet, with ", ending) }

pub fn verse_in(opening: Str) -> List<Text> { words_after("The verse: ", opening) }

// The players' names, in the order that was announced.
pub fn turns_in(opening: Str) -> List<Text> {
  words_after("Turns go ", opening).join(" ").cut('.').0.words().map(name => "{name}")
}

// A heat that this player isn't told is "?".
pub fn heats_in(screen: Str) -> List<Text> { words_after("heat ", screen) }

// What shows on each stone of the first paving.
pub fn faces_in(screen: Str) -> List<Text> {
  lines_after("      |", screen)[0].split('|').map(face => "{face.trim()}")
}

pub fn tells_her_time(screen: Str) -> Bool { screen.contains("Only you know") }

pub const token_offer = "If you're cut off, connect again and type: rejoin "

pub fn token_in(welcome: Str) -> Text {
  [token] = words_after(token_offer, welcome) else panic("no token in: {welcome}")
  token
}

// `knower` and `lookout` are positions in the screens that were pooled.
pub data KnownStone { word: Text, heat: Text, knower: Size }
pub data Secrets { stones: List<KnownStone>, lookout: Size, arrival: Int }

// What the players know between them, given one screen from each. Every secret has to be on exactly
// one.
pub fn pool_secrets(screens: [Text]) -> Secrets {
  var stones = List<KnownStone>()
  for i, word in words_after("verse ", screens[0]) {
    knower = find_only(screens, screen => heats_in(screen)[i] != "?")
    stones.push(KnownStone { word, heat: heats_in(screens[knower])[i], knower })
  }

  lookout = find_only(screens, screen => tells_her_time(screen))
  arrival = number_after("Only you know that she comes at 12:", screens[lookout])
  Secrets { stones, lookout, arrival }
}

fn find_only(screens: [Text], tells_secret: fn(Text) -> Bool) -> Size {
  if screens.count(tells_secret) > 1 { panic("a secret was told twice in: {screens}") }
  screens.find_where(tells_secret) else panic("a secret was told to nobody in: {screens}")
}
