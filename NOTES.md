# Notes

## Rules that must always hold
1. Water never returns to the bucket. Every word and every hint is paid for from it, and nobody can
   spend more than it holds.
2. Each stone dries at its own steady rate, whatever anyone does.
3. No word that I type reaches my partners, except for the letters that are still wet.
4. Until she has passed, my secrets are mine: only I am told how hot my stones are, and only one of us
   is told when she will come. Nothing else that my partners are sent depends on those secrets, except:
   - the bucket, which everyone sees. At noon it tells a weighted total of the row's heats to within
     ten drops, and nothing of when she comes. Whatever a player can work out from it is fair, even a
     partner's heat.
   - how a stone looks once it's been brushed, which shows how fast it dries.
   - her footsteps in the last three minutes, and the silence before them.
   - what I choose to write and spend, and when I choose to move, go or come back.
5. Every verse could be finished with its whole allowance to spare, at every stage.
6. We win exactly when every letter is wet as she passes, and we're shown exactly what she read.
7. Nobody can take my turn while I'm there, and a move that's refused costs nothing.
8. Only my token gets my seat back. Until she has passed, I then see no partner's secret and no letter
   that has dried.
9. Being cut off or coming back takes no minute, changes no stone, hint or drop, and never takes the
   brush from a partner.
10. Nobody keeps the brush beyond the limit without moving.
11. The reckoning gives nothing away before she passes, and it's true: a word was whole exactly when
    its last brushing had at least what it needed, and the drops add up.
12. Every verse that she reads in an afternoon counts exactly once, as a win or a miss, whoever comes
    or goes. The score is exactly the drops left in its wins.
13. Asking `need` or seeing an ending again changes nothing: no minute, drop, turn, turn's time or
    score. My partners hear nothing of it.
14. When I give `need` no heat or time and am told a number, it's just what the reckoning would call
    `needed`, if I brushed that word in this minute and never again.
15. No answer from `need` depends on what was brushed on that stone before it was last shown dry.
16. If I type the guess that `need` suggests, in the same minute, I'm told a number.

## Other rules
### The deal and the moves
- A verse has four more words than there are players. Each stone is known to exactly one player, and
  every row has a stone of each heat.
- She comes at one of six minutes, the earliest of which leaves each player a turn to spare.
- The perfect play that a bucket allows for brushes each word once, in the last minutes. That takes a
  drop for each letter, and each stone's rate once for itself and once for each word after it.
- Words are begun in order, and one drop begins a word. Only a word that's been begun can be gone over.
  Everyone sees whose turn it is and which word is next, even if the last one dried at once.
- Each hint gets a spare stone of its own. It's put in capitals, with single spaces, which are free. It
  may only hold printable ASCII.
- Once the bucket is empty, the remaining minutes pass by themselves.
- A shadow doesn't cool a stone. None hides a spare stone, or what she reads.

### `need`
- It tells a number exactly when that's the same for every heat and time that the asker can't rule out.
  A heat is settled only by giving it or being told it. Her time is also settled by her footsteps, and
  until then it's any announced minute that's more than three away. So anyone can be told `0 drops`, if
  that holds even for a hot stone and her latest time.
- A time that's given can be any that's later than the clock, up to 12:59.
- A heat that's given is taken as the stone's since the paving last showed it dry. A stone in a shadow
  isn't shown as dry. One that is counts for everyone, even a player who was away in that minute.
- The guess that it suggests is the asker's own question, with `hot` or the later announced time added for
  what they lack.
- Between verses, it's well formed with any word or number, and any time from 12:00 to 12:59. Any other
  form is told how to ask.

### Endings and afternoons
- Everyone who's connected gets the same reckoning. It names players who have left, and never shows what
  a hint said.
- An ending is forgotten when the next verse starts.
- An afternoon's standing is shown in each opening, after each reckoning, and to whoever joins or comes
  back. Where an ending is shown again, it's only in that. The others aren't shown it again when someone
  comes or goes.
- During any verse, `start afternoon` is refused as `start` is. Between an afternoon's verses it's told
  that one is under way, even if that player is alone. A refused one begins nothing.
- An afternoon can't be called off, except by everyone's leaving. A win with an empty bucket moves up a
  stage, and scores 0.

### Seats and connections
- A visitor who hasn't joined is told how to join for any line but `join`, `rejoin` and `quit`.
- A place's name is one word in any alphabet, and is refused if it isn't UTF-8. Its case doesn't matter, and
  I, İ, ı and i count as one letter, however İ is typed. Other accents do matter. Other names that look
  alike may be different places, such as `o'hare` and `o’hare`, or a pasted word with an invisible mark.
- Nobody can join a place that has four players or is in the middle of a verse, except by `rejoin`.
  Both refusals tell of `rejoin`, whether or not a seat is being kept.
- The park gives a player the first name that's free, of Heron, Carp, Cricket and Sparrow.
- A token is 12 letters and digits, never 0, 1, I or O, and only its owner is told it. It's new for each
  join, and its case doesn't matter.
- If a player quits or is cut off, the others take over the turns, even if only one is left.
- Whoever comes back during a verse is told their name, the two times that were announced at noon, and
  the paving. Turns go on in the order announced at noon, skipping anyone who's away.
- There's no limit on how often a player can come back.
- If the seat is still connected, the new connection takes it over as it stands, and the partners are
  told nothing. The old one is closed. What it had yet to be sent doesn't go to the new one.
- If nobody is left connected, the verse or its ending is dropped.
- A `rejoin` with a wrong token, or with none, is refused, and the visitor stays connected. The words are
  the same for every token, so they give no place away. A seated player can't `join` or `rejoin`.
- A turn's time runs from getting the brush, and afresh after each move. Nothing else restarts it, and it
  doesn't run between verses. Even the last player can doze off.
- A visitor who hasn't joined is disconnected after 10 silent minutes, and so is anyone who sends a
  line of over 1,024 bytes or falls more than 64 KB behind.
