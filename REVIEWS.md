# Reviews

## 2027-01-06, at 39cad32
One small bug, in joining a place. None was found in the rules of play, `need`, the reckoning or the
afternoon. All that follows was seen on the built server.

### Bug: Turkish place names don't match across case
- **Input:** one friend types `join Işık` and the other `join ışık`. The same goes for `IŞIK` and `ışık`,
  and for `İzmir` and `izmir`.
- **Right answer:** they meet. Each pair is one word, and NOTES.md says that a place's name "can be in any
  alphabet. Its case doesn't matter". `Straße` and `STRASSE` do meet, and so do `ΚΉΠΟΣ` and `κήπος`.
- **What it did:** each was seated as Heron at a separate place, to wait for the other.

### For the owner to decide
README.md or NOTES.md allows each of these, but they could hurt a player.

1. **`need` can give away a partner's heat, by telling of water that has dried.** Two play, and K knows
   stones 1 and 2. K types `brush 1`, P `brush 1`, and K `brush 1 4`. P sees four drops go and both stones
   dry, so one is hot, but the screens would be the same after `brush 2 4` if the second were the hot one.
   For EVEN THE CARP ASK AFTER YOU, `need 1 cool 12:10` then gave P 8 drops when stone 1 was the hot one,
   and 11 when stone 2 was. SPEC.md passes on "nothing except what remains wet", but the ticket has a
   what-if count every drop since noon. NOTES.md mentions the word, and not the heat.
2. **`need` often gives no number, though the ticket takes what's left out "as it really is".** At noon, a
   player who doesn't know her time types `need 1 hot`, and is told to guess. This keeps rule 4, and is
   the first open question in NOTES.md.
3. **From 12:09, `need` suggests a line that it refuses.** It says `Guess, as in: need 2 hot 12:09.`, and
   typing that gets `Ask like this: need 2, or need 2 hot 12:09.` Neither says that the time has gone by.
   Every verse for three or four lasts beyond 12:09. The second wording is the ticket's.
4. **A shared drop or a break loses the whole afternoon.** If both connections drop, as on one Wi-Fi, or
   both players doze in turn, `rejoin` gets `No seat is kept for that token.` The same goes for a restart.
   README.md says so, but `help` promises the seat and the `rejoin` with no exception.
5. **The bucket at noon settles a partner's heat.** It did for 225 of 1,500 players in games for two, which
   agrees with README.md's one in seven.
6. **A stranger can spoil a place that they can name, such as the gate.** One joined between an afternoon's
   verses, typed `start` and quit, which left two heats known to nobody. And two connections held a verse
   at noon for nearly five turn limits, by hanging up and coming back in turn.

### What was tried
- 3,676 afternoons for two to four (17,836 verses), against a model written for this review. It checked
  the buckets, the wet letters on the paving, verdicts, reckonings and standings, and 1.3 million `need`
  questions, through 22,054 returns and takeovers. All agreed, and no partner heard a question.
- Odd numbers, times, names and bytes, lines of 1,024 and 1,025 bytes, a line split around a partner's
  move, 3,000 questions sent at once before a half-close, and bad turn limits.
- 60 clients racing to join, start, move, quit, doze and take each other's seats at 12 places, which were
  all free afterwards. A holder who floods and never reads, 2,000 strangers coming and going, ten silent
  minutes, and a restart. The server logged nothing.
- Not tried: predicting the secrets from their generator, which README.md says isn't made to withstand it.
