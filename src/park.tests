// Returns all that two players are sent as they start a verse, if the system's random bytes are
// these.
fn opening(first: u64, second: u64) -> Text {
  for seed in [first, second] { Random.bytes.answer_next(copy seed.le_bytes()[..]) }
  with Shared = new() {
    heron = join("GATE")
    carp = join("GATE")
    heron.say("start")
    heron.take_outbox().text + carp.take_outbox().text
  }
}

test "the secrets have a seed of their own, which has no say in the verse or the turns" {
  openings = List.filled_by(12, secret_seed => opening(7, u64(secret_seed)))
  for (label, is_secret) in [
    ("The verse:", false),
    ("Turns go", false),
    ("heat ", true),
    ("Only you know", true),
  ] {
    told = openings.map(text => text.lines().filter(line => line.starts_with(label)).join("\n"))
    expect told[0] != "" and (Set.of(told).size > 1) == is_secret
  }
}

fn Park.is_bare(self) -> Bool {
  @places.is_empty() and @place_names.is_empty() and @farewells.is_empty()
}

fn only_token() -> Token {
  shared_state.read(Shared, park => park.place_names.keys()[0])
}

test "a connection that has lost its seat can't act in it, even once the place is someone else's"
    with Shared = new() {
  var old_line: Seat? = join("GATE")
  var new_line: Seat? = rejoin(only_token())
  if each(true, false) {
    _ = new_line.take()
    new_line = join("GATE")
  }

  seat = new_line.take() else panic("no seat")
  _ = seat.take_outbox()
  if old_line is some(stale) {
    for line in ["look", "quit"] { stale.say(line) }
    expect stale.take_outbox().is_last
  }

  _ = old_line.take()
  expect not seat.has_output()
}

test "nothing is left in the park once every connection has ended" with Shared = new() {
  var seats: List<Seat> = [join("GATE")]
  token = only_token()
  for _ in 0..2 { seats.push(join("GATE")) }
  seats[0].say("start")
  seats.push(rejoin(token))
  seats[1].say("quit")
  while not seats.is_empty() { _ = seats.remove(each(0..seats.size)) }
  expect shared_state.read(Shared, park => park.is_bare())
}

test "a token that's in use isn't given out again" with Shared = new() {
  for size in [8, 8, 12, 8, 8, 12] { Random.bytes.answer_next(List.filled(size, u8(0))) }
  seats = [join("GATE"), join("POND")]
  expect seats.count(seat => seat.take_outbox().text.contains("rejoin 222222222222\n")) == 1
}
