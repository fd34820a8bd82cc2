# Before the First Word Dries

This is a cooperative game for two to four friends, about saying enough with very little. Together you
brush a verse in water on hot paving, so that all of it is wet when an old friend walks past. Each of you
knows how hot a few stones are, and only one knows when she will come. The only way to talk is to write
on a spare stone, from the same bucket, and those letters evaporate too.

## A first verse
One of you builds the server and starts it:

    stet build
    tmp/main --listen 127.0.0.1:7000

Each player connects with any line-by-line client, and joins a place by a word that you've agreed on. To
try it alone, use two terminals.

    nc 127.0.0.1 7000
    join willow

The park names you Heron and Carp. Then type these lines, which work in any deal:

| Who | Types | To |
|-|-|-|
| Either player | `start` | deal a verse |
| The one who's told `Your turn` | `write FIRST IS COOL` | give a hint about the first stone |
| The other | `need 1 cool 12:10` | ask what that stone needs, if it's cool and she comes at 12:10 |
| The same player | `brush 13` | brush the first word with 13 drops |
| Each in turn, until she comes | `wait` | let a minute pass |

Every deal is different, so your verse, heats and times will be too. In one game, Heron gave the hint, and
Carp saw this:

    12:01   79 drops in the bucket

    stone   1      2      3      4      5       6
          +------+------+------+------+-------+------+
          |      |      |      |      |       |      |
          +------+------+------+------+-------+------+
    verse   EVEN   THE    CARP   ASK    AFTER   YOU
    heat    ?      warm   ?      warm   ?       warm

    On Heron's spare stone:  FIRS     COOL
    Only you know that she comes at 12:10, in 9 minutes.
    Your turn: brush DROPS for EVEN (4 letters), write TEXT or wait.

Carp asked, and was told `EVEN needs 13 drops now.` At 12:10 she read EVEN and five dry stones. To win,
`start` again and brush every word.

## Playing
Each turn is a minute in the park. In a minute, a cool stone loses 1 drop, a warm one 2 and a hot
one 4. When she comes, each word must still have a drop for each of its letters. So EVEN, above,
needs 4 + 1 × 9 = 13. The later you brush a word, the less it costs.

| Type | To |
|-|-|
| `brush 13` | brush the next word with 13 drops |
| `brush even 5` or `brush 1 5` | go over a word again |
| `write THIRD IS HOT` | write a hint, for a drop a letter. It loses 3 letters a minute, the first 3 before it's read |
| `wait` | let the minute pass |
| `need`, `need 2` or `need 2 hot 12:20` | have the sum done for you. This is free, and takes no turn |
| `look`, `help`, `quit` | see the paving, see the rules, or go home. These take no turn |

`PLUM` is soaked, `plum` is just wet, `p.u.` is too dry, and `////` is hidden by a passing shadow.

### Having the sum done
At any time in a verse, `need` tells you the fewest drops that, brushed in this minute, would leave the
next word whole for her. It counts the water that's on the stone. `need after` or `need 5` asks about any
word, begun or not. To ask what if, add a heat, a time or both.

What you leave out is taken as it really is. But if the number turns on a partner's secret, you have to
guess:

    You haven't been told her time. Guess, as in: need 2 hot 12:13.

### The ending
When she comes, everyone is shown the ending: what she read, the verdict, a reckoning, and the standing
of any afternoon. The reckoning lets the secrets out. It has a line for each stone, and one for her time
and the water:

    1 EVEN, cool, known to Heron: 13 drops at 12:01, needed 13.
    2 THE, warm, known to Carp: never brushed.
    ...
    Carp knew her time. Of 90 drops, 13 went on words, 11 on hints, and 66 stayed in the bucket.

A line gives that word's last brushing. `needed` is the fewest drops that would have done then,
counting the water that was on the stone already.

Between verses, `look` shows anyone at the place its latest ending, just as it was first sent, and then
who's there now. So does `rejoin`.

### An afternoon
`start` plays a single verse. `start afternoon` begins a run of five stages, and from then on `start`
deals its next verse. None comes twice. The standing tells you how it's going:

    Afternoon: stage 2 of 5, misses 1 of 3, score 14.

A win scores the drops left, and moves up a stage. A loss is a miss, and you play that stage again with
a new deal. The fifth win or the third miss ends the afternoon.

A bucket holds what perfect play takes, plus an allowance for each player and once more, rounded up to
tens. The allowance is 10, 8, 6, 4 and 2 drops at stages 1 to 5, and 6 in a single verse.

The afternoon belongs to the place, so friends can come and go. It waits while only one is there, and
is gone when nobody is left connected.

### If you're cut off
You're given a token when you join. If your connection drops during a verse, your seat and secrets are
kept. The same goes if you take over five minutes for a move, and doze off. Connect again and type
`rejoin TOKEN`. That works even if the server hasn't noticed the drop, so keep the token to yourself.
**Try `rejoin` first,** since `join` may seat you beside your own dead connection.

You lose the seat if you quit, if you hang up between verses, if you're away when she passes, or if nobody
is left connected. If your seat is gone, wait until she has passed, and then `join` your friends' place.
`look` shows any ending that you missed.

## Hosting
For friends on other machines, give `--listen` an address that they can reach. To change the five minutes
for a move, add `--turn-limit SECONDS`, from 1 to 86,400. Games are kept in memory, and end when the server
stops. There are no accounts, and nothing is encrypted, not even a token. So take care who can reach it:

- **A stranger who can name a place can spoil it.** They can join, start a verse and leave with its
  secrets, or hold it up by moving slowly or coming back again and again. A bare `join` meets at the place
  called gate, which anyone can name, so use a word of your own.
- **Joiners who sit idle can fill the park.** It holds 448 connections with 1,024 file descriptors, and
  someone who has joined may stay silent for ever between verses. While it's full, nobody can connect, even
  to `rejoin`. A higher limit on file descriptors makes more room.

## What's proved, and what's only tested
The compiler proves these for every game:

- **The water.** Every move is paid for from the bucket, which never refills. Each stone dries at its own
  rate, and a hint keeps only its wet letters.
- **Fair play.** A move is accepted exactly when the rules allow it, and a refused one changes nothing.
  Players who knew every secret could win any deal with its allowance left.
- **Secrets.** Each minute's screen is drawn from what everyone can see and your own secrets, apart from
  the ways below.
- **The sums.** A number from `need` is right, and asking changes nothing in the game. You win exactly
  when every letter is wet, the reckoning is true, and an afternoon counts each verse that she reads once.
- **Seats.** At a place, a token gets back just its own seat. While someone stays connected, being cut off
  or coming back changes nothing in the game but the turns. A turn that's found to be over its limit ends.

A partner's secret can still show in these ways:

- The bucket at noon tells a weighted total of the heats, to within ten drops. In a game for two, a test
  counts that about one player in seven could be certain of a partner's stone.
- A stone that's been brushed shows how it dries.
- Her footsteps tell her time in the last three minutes, and the silence before them says she's further off.
- A number from `need` may tell whether a shadowed or wet stone was gone over. With the paving, that can
  tell of its heat.
- Players can signal by what they spend, and by when they move, go or come back. The bucket also tells how
  many letters a hint had.
- The secrets come from a fast generator that isn't made to withstand cryptanalysis, and each reckoning
  shows what it drew.

The rest is only tested. That includes reading a line and finding the stone that it names, the rates 1, 2
and 4, all wording and drawing, and getting text to the right connection. It includes joining, making a
token and finding its place, when a seat is kept, checking the turn limit on time, shadows, and exactly when
`need` makes you guess. It's also only tested that the move which ends a verse is played as it was typed, and
that the other replies and news hold no secret. A crash is ruled out only in the rules for making a move.

## The code
| Where | What it has |
|-|-|
| src/game.stet | The rules of a verse. src/view.stet has what a player may know, src/need.stet the sum that's done for them, and src/reckoning.stet what all may know in the end. |
| src/round.stet | Dealing a verse from src/verses.stet, and its ending. src/afternoon.stet keeps the score. |
| src/circle.stet, src/circle/ | The friends at one place, and what comes of their lines. What they've yet to be sent is in src/outbox.stet. |
| src/screen.stet, src/screen/ | The wording of all that players are told. src/command.stet reads what they type. |
| src/place.stet | Tokens, kept seats and the turn's time. src/park.stet holds the places, and src/talk.stet handles a connection. |
| src/secrecy.stet, src/circle/secrecy.stet | The proofs that secrets are kept, which compare two games. |
| src/scenes/ | Tests of the whole server, by subject. |
| src/referee.tests, src/place.tests | Plain models that check whole verses, and seats, turns and afternoons. |
| test/ | run.stet plays the built server on real sockets, and reading.stet reads screens for the tests. |

NOTES.md has the rules that must always hold, and the smaller ones. To check a change, run
`stet prove --thorough` and then `stet test --thorough --scripts`.
