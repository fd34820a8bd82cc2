// Carries the proofs of src/secrecy.stet out to the circle's deal. The server never calls this
// code.
part of circle

// Whatever secrets are drawn, a circle gets the same verse, in a game that's in step, and has the
// same open luck left for the verses to come.
pub fn the_deal_lets_no_secret_out(
  edit a: Circle,
  take other_secrets: Rng,
  player: Player,
  line: [u8],
) -> ProofOnly<Bool> fails nothing {
  claim result

  if a.round is not none { return proof_only(true) }
  var b = copy a
  b.luck.secret = other_secrets
  a.hear(player, line)
  b.hear(player, line)
  proof_only(have_same_open_luck(a, b) and rounds_in_step(a, b))
}

// Nor does the open luck have a say in the secrets, or its turns and shadows could hint at them.
pub fn the_open_luck_deals_no_secret(
  edit a: Circle,
  take other_luck: Rng,
  player: Player,
  line: [u8],
) -> ProofOnly<Bool> fails nothing {
  claim result

  if a.round is not none { return proof_only(true) }
  var b = copy a
  b.luck.open = other_luck
  a.hear(player, line)
  b.hear(player, line)
  proof_only(
    identical(a.luck.secret, b.luck.secret)
      and if a.round is some(one) {
        b.round is some(other) and have_same_secrets(one.game, other.game)
      }
  )
}

spec fn have_same_open_luck(a: Circle, b: Circle) -> Bool {
  a.verse_number == b.verse_number and identical(a.luck.open, b.luck.open)
}

spec fn rounds_in_step(a: Circle, b: Circle) -> Bool {
  one = a.round else return b.round is none
  b.round is some(other) and one.verse == other.verse and in_step(one.game, other.game)
}
