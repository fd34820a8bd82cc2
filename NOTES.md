# Notes

## Open questions
- **What should a player be told whose seat is gone, while their friends are in a verse?** `rejoin` says
  to join their place, and `join` says to `rejoin` if a seat is theirs. Those are the ticket's words, and
  neither says to wait until she has passed.

## Rules that must always hold
1. Water never returns to the bucket. Every word and every hint is paid for from it, and nobody can
   spend more than it holds.
2. Each stone dries at its own steady rate, whatever anyone does.
3. No word that I type reaches my partners, except for the letters that are still wet.
4. Until she has passed, my secrets are mine: only I am told how hot my stones are, and only one of us
   is told when she will come. Nothing else that my partners are sent depends on those secrets, except:
   - the bucket at noon, which tells a weighted total of the row's heats to within ten drops. That
     can be enough to be certain of a stone. It says nothing of when she comes.
   - how a stone looks once it's been brushed, which shows how fast it dries.
   - her footsteps in the last three minutes, and the silence before them.
   - what I choose to write and spend, and when I choose to move, go or come back.
5. Every verse could be finished with its whole allowance to spare, at every stage.
6. We win exactly when every letter is wet as she passes, and we're shown exactly what she read.
7. Nobody can take my turn while I'm there, and a move that's refused costs nothing.
8. Only my token gets my seat back. Until she has passed, I then see no partner's secret and no letter
   that has dried.
9. Being cut off or coming back takes no minute, changes no stone, hint or drop, and never takes the
   brush from a partner.
10. Nobody keeps the brush beyond the limit without moving.
11. The reckoning gives nothing away before she passes, and it's true: a word was whole exactly when
    its last brushing had at least what it needed, and the drops add up.
12. Every verse that she reads in an afternoon counts exactly once, as a win or a miss, whoever comes
    or goes. The score is exactly the drops left in its wins.
13. Asking `need` changes nothing: no minute, drop, turn or turn's time. My partners hear nothing of it.
14. When I give `need` no heat or time and am told a number, it's just what the reckoning would call
    `needed`, if I brushed that word in this minute and never again.
15. No answer from `need` depends on what was brushed on that stone before it was last shown dry.
16. Seeing an ending again changes nothing, and my partners hear nothing of it.
17. If I type the guess that `need` suggests, in the same minute, I'm told a number.

## Other rules
- A verse has four more words than there are players. Each stone is known to exactly one player, and
  every row has a stone of each heat.
- She comes at one of six minutes, the earliest of which leaves each player a turn to spare.
- The bucket holds what it takes to brush each word once, in the last minutes, plus the allowance for
  each player and once more, rounded up to tens. That takes a drop for each letter, and each stone's
  rate once for itself and once for each word after it. A single verse's allowance is 6 drops.
- The bucket stands in plain sight. Everyone sees its level, and whatever a player can work out from
  it is fair, even a partner's heat.
- Words are begun in order, and one drop begins a word. A word that's been begun can be gone over.
  Everyone sees whose turn it is and which word is next, even if the last one dried at once.
- A hint takes a turn, and gets a spare stone of its own. It's put in capitals, with single spaces,
  which are free. It may only hold printable ASCII.
- Once the bucket is empty, the remaining minutes pass by themselves.
- A shadow only hides a stone, and doesn't cool it. None hides a spare stone, or what she reads.
- `need` tells a number exactly when it's the same for every heat and time that the asker can't rule out.
  A heat is settled by giving it or being told it. So is her time, or else by her footsteps, and until
  then it's any announced minute that's more than three away. So anyone can be told `0 drops`, if that
  holds even for a hot stone and her latest time.
- `need` doesn't work out a partner's heat from the bucket, or from how a stone has dried.
- A stone counts as shown dry for everyone, even a player who was away in that minute.
- Between verses, `need` is well formed with any word or number, and any time from 12:00 to 12:59. Any
  other form is told how to ask. A visitor who hasn't joined is told how to join, as for `wait`.
- After every verdict, everyone who's connected gets the same reckoning. It names players who have
  left, and never shows what a hint said. Its last line isn't wrapped, though it's over 80 columns.
- An afternoon's standing is shown in each opening, after each reckoning, to whoever joins or comes
  back, and by `look` between verses. Where an ending is shown again, it's only in that. The others
  aren't shown it again when someone comes or goes.
- During any verse, `start afternoon` is refused as `start` is. Between an afternoon's verses it's told
  that one is under way, even if that player is alone. A refused one begins nothing.
- An afternoon can't be called off, except by everyone's leaving. A win with an empty bucket moves up a
  stage, and scores 0.
- The park names the players. A bare `join` meets at the place called gate.
- A place's name that isn't UTF-8 is refused.
- Nobody can join a place that has four players or is in the middle of a verse, except by `rejoin`.
  Both refusals tell of `rejoin`, whether or not a seat is being kept.
- On joining, only that player is told a token of 12 letters and digits. It's new for each join, its
  case doesn't matter, and it works until the seat is given up. It never holds 0, 1, I or O.
- If a player quits or is cut off, the others take over the turns, even if only one is left.
- A connection that ends during a verse without `quit` is cut off, and its seat and secrets are kept.
- Whoever comes back during a verse is told their name, the two times that were announced at noon, any
  afternoon's standing, and the paving. Whoever has the brush keeps it, and turns go on in the order
  announced at noon, skipping anyone who's away.
- Coming back is free and unlimited, even though friends could signal by it, hand the brush on, or
  keep a verse at one minute. Friends who want to cheat could simply speak.
- If the seat is still connected, the new connection takes it over as it stands, and the partners are
  told nothing. The old one is closed. What it had yet to be sent doesn't go to the new one.
- A seat is given up by `quit`, by a connection that ends between verses, and by being away when she
  passes. If nobody is left connected, the verse is dropped with all of its seats and any afternoon.
- A `rejoin` with a wrong token, or with none, is refused, and the visitor stays connected. The words are
  the same for every token, so they give no place away. A seated player is told `You've joined already.`
- A turn lasts at most `--turn-limit` seconds (1 to 86,400, or 300 if it's left out). The time runs
  from getting the brush, and afresh after each move. Nothing else restarts it, and it doesn't run
  between verses. When it runs out, that player dozes off and is cut off, even if they're the last.
- A visitor who hasn't joined is disconnected after 10 silent minutes, and so is anyone who sends a
  line of over 1,024 bytes or falls more than 64 KB behind.
- Games are kept in memory, and end when the server stops.
