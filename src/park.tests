// Returns all that two players are sent as they start a verse, if the system's random bytes are
// these.
fn opening(first: u64, second: u64) -> Text {
  for seed in [first, second] { Random.bytes.answer_next(copy seed.le_bytes()[..]) }
  with Shared = new() {
    heron = join("GATE")
    carp = join("GATE")
    heron.say("start")
    heron.take_outbox().text + carp.take_outbox().text
  }
}

test "the secrets have a seed of their own, which has no say in the verse or the turns" {
  openings = List.filled_by(12, secret_seed => opening(7, u64(secret_seed)))
  for (label, is_secret) in [
    ("The verse:", false),
    ("Turns go", false),
    ("heat ", true),
    ("Only you know", true),
  ] {
    told = openings.map(text => text.lines().filter(line => line.starts_with(label)).join("\n"))
    expect told[0] != "" and (Set.of(told).size > 1) == is_secret
  }
}
