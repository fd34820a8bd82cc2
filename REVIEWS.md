# Reviews

## 2027-01-06, at 6b521fc
No new bug. This looked where the review below didn't. The code hasn't changed since, so its bug and its
six points still stand. All that follows was seen on the built server.

### For the owner to decide
README.md and NOTES.md don't rule these out, but they could hurt a player.

1. **Whoever drops at the end never sees what she read.** Carp's line goes dead unnoticed, Heron makes the
   last move, and Carp types `rejoin TOKEN`. Carp gets the seat, the standing (`misses 1 of 3`) and who's
   there, but no paving, verdict or reckoning, and `look` has none either. SPEC.md says "Finally you see
   exactly what she read", but NOTES.md only promises the reckoning to those who are connected.
2. **The advice to a cut-off player leads away from their friends.** If the drop was noticed and she has
   passed, `rejoin` says `Type join to start afresh.` Doing so seats them at the gate, while their
   afternoon waits at their own place. If they type `join willow` while their seat is still kept there,
   they're told `Try another place`, with no word of `rejoin`.
3. **Idle strangers can fill the park, and then a kept seat can't be had back.** Someone who has joined a
   place may stay silent for ever. With 1,024 file descriptors, two players and 446 lone joiners filled
   the server, and a player's `rejoin TOKEN` got `The park is full.` That was from loopback. By the
   listener's manual, one Internet address can only hold half of the slots.
4. **Names that look the same can be different places.** `pond` doesn't meet `pond` with an invisible
   U+200E after it, as a pasted word may have. Nor does `☀` meet `☀` with U+FE0F, or `o'hare` meet
   `o’hare`. Each friend is just told `Waiting for a friend.`

### What was tried
- 3,000 verses for two to four, against a model of the hints, shadows, footsteps and order of turns. They
  had 17,139 hints of up to 199 letters, 8,370 hang-ups and 6,972 returns. All agreed, and no dried letter
  came back.
- 20,000 verses in a row on the same connections, for each size of circle. Memory stayed under 5 MB. Her
  time, who knows it and the first stone's heat showed no link to what they were counted against, such as
  the verse, the first player, the bucket or the last deal.
- 5,001 pairs of place names that differ in case or in how an accent is typed, from across Unicode. All
  met but `ı` and `I`, which is the bug below.
- A full server of 4,968 verses at places with 1,018-byte names, paused until every turn had run out. Each
  holder dozed, and each partner got the brush, within half a second. It took 320 MB.
- Bursts of 8,000 joins or returns at one place, which didn't push out a player who was reading. One who
  stopped reading between verses lost the seat after 60 seconds.
- Lines that look like HTTP or telnet, half a line before a takeover, IPv6, a port in use, and SIGTERM and
  SIGINT during a verse.
- Not tried: a real network's delays and losses, and recovering the secrets' seed.

## 2027-01-06, at 39cad32
One small bug, in joining a place. None was found in the rules of play, `need`, the reckoning or the
afternoon. All that follows was seen on the built server.

### Bug: Turkish place names don't match across case
- **Input:** one friend types `join Işık` and the other `join ışık`. The same goes for `IŞIK` and `ışık`,
  and for `İzmir` and `izmir`.
- **Right answer:** they meet. Each pair is one word, and NOTES.md says that a place's name "can be in any
  alphabet. Its case doesn't matter". `Straße` and `STRASSE` do meet, and so do `ΚΉΠΟΣ` and `κήπος`.
- **What it did:** each was seated as Heron at a separate place, to wait for the other.

### For the owner to decide
README.md or NOTES.md allows each of these, but they could hurt a player.

1. **`need` can give away a partner's heat, by telling of water that has dried.** Two play, and K knows
   stones 1 and 2. K types `brush 1`, P `brush 1`, and K `brush 1 4`. P sees four drops go and both stones
   dry, so one is hot, but the screens would be the same after `brush 2 4` if the second were the hot one.
   For EVEN THE CARP ASK AFTER YOU, `need 1 cool 12:10` then gave P 8 drops when stone 1 was the hot one,
   and 11 when stone 2 was. SPEC.md passes on "nothing except what remains wet", but the ticket has a
   what-if count every drop since noon. NOTES.md mentions the word, and not the heat.
2. **`need` often gives no number, though the ticket takes what's left out "as it really is".** At noon, a
   player who doesn't know her time types `need 1 hot`, and is told to guess. This keeps rule 4, and is
   the first open question in NOTES.md.
3. **From 12:09, `need` suggests a line that it refuses.** It says `Guess, as in: need 2 hot 12:09.`, and
   typing that gets `Ask like this: need 2, or need 2 hot 12:09.` Neither says that the time has gone by.
   Every verse for three or four lasts beyond 12:09. The second wording is the ticket's.
4. **A shared drop or a break loses the whole afternoon.** If both connections drop, as on one Wi-Fi, or
   both players doze in turn, `rejoin` gets `No seat is kept for that token.` The same goes for a restart.
   README.md says so, but `help` promises the seat and the `rejoin` with no exception.
5. **The bucket at noon settles a partner's heat.** It did for 225 of 1,500 players in games for two, which
   agrees with README.md's one in seven.
6. **A stranger can spoil a place that they can name, such as the gate.** One joined between an afternoon's
   verses, typed `start` and quit, which left two heats known to nobody. And two connections held a verse
   at noon for nearly five turn limits, by hanging up and coming back in turn.

### What was tried
- 3,676 afternoons for two to four (17,836 verses), against a model written for this review. It checked
  the buckets, the wet letters on the paving, verdicts, reckonings and standings, and 1.3 million `need`
  questions, through 22,054 returns and takeovers. All agreed, and no partner heard a question.
- Odd numbers, times, names and bytes, lines of 1,024 and 1,025 bytes, a line split around a partner's
  move, 3,000 questions sent at once before a half-close, and bad turn limits.
- 60 clients racing to join, start, move, quit, doze and take each other's seats at 12 places, which were
  all free afterwards. A holder who floods and never reads, 2,000 strangers coming and going, ten silent
  minutes, and a restart. The server logged nothing.
- Not tried: predicting the secrets from their generator, which README.md says isn't made to withstand it.
