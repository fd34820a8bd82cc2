# Before the First Word Dries

This is a cooperative game for two to four friends, about saying enough with very little. Together you
brush a verse in water on hot paving, so that all of it is wet when an old friend walks past. Each of you
knows how hot a few stones are, and only one knows when she will come. The only way to talk is to write
on a spare stone, from the same bucket, and those letters evaporate too.

## A first verse
One of you builds the server and starts it:

    stet build
    tmp/main --listen 127.0.0.1:7000

Each player connects with any line-by-line client, and joins a place by a word that you've agreed on. To
try it alone, use two terminals.

    nc 127.0.0.1 7000
    join willow

The park names you Heron and Carp. Then type these lines, which work in any deal:

| Who | Types | To |
|-|-|-|
| Either player | `start` | deal a verse |
| The one who's told `Your turn` | `write FIRST IS COOL` | give a hint about the first stone |
| The other | `need 1 cool 12:10` | ask what that stone needs, if it's cool and she comes at 12:10 |
| The same player | `brush 13` | brush the first word with 13 drops |
| Each in turn, until she comes | `wait` | let a minute pass |

Every deal is different, so your verse, heats and times will be too. In one game, Heron gave the hint, and
Carp saw this:

    12:01   79 drops in the bucket

    stone   1      2      3      4      5       6
          +------+------+------+------+-------+------+
          |      |      |      |      |       |      |
          +------+------+------+------+-------+------+
    verse   EVEN   THE    CARP   ASK    AFTER   YOU
    heat    ?      warm   ?      warm   ?       warm

    On Heron's spare stone:  FIRS     COOL
    Only you know that she comes at 12:10, in 9 minutes.
    Your turn: brush DROPS for EVEN (4 letters), write TEXT or wait.

Carp asked, and was told `EVEN needs 13 drops now.` At 12:10 she read EVEN and five dry stones. To win,
`start` again and brush every word.

## Playing
Each turn is a minute in the park. In a minute, a cool stone loses 1 drop, a warm one 2 and a hot
one 4. When she comes, each word must still have a drop for each of its letters. So EVEN, above,
needs 4 + 1 × 9 = 13. The later you brush a word, the less it costs.

| Type | To |
|-|-|
| `brush 13` | brush the next word with 13 drops |
| `brush even 5` or `brush 1 5` | go over a word again |
| `write THIRD IS HOT` | write a hint, for a drop a letter. It loses 3 letters a minute, the first 3 before it's read |
| `wait` | let the minute pass |
| `need`, `need 2` or `need 2 hot 12:20` | have the sum done for you. This is free, and takes no turn |
| `look`, `help`, `quit` | see the paving, see the rules, or go home. These take no turn |

`PLUM` is soaked, `plum` is just wet, `p.u.` is too dry, and `////` is hidden by a passing shadow.

### Having the sum done
At any time in a verse, `need` tells you the fewest drops that, brushed in this minute, would leave the
next word whole for her. It counts the water that's on the stone. `need after` or `need 5` asks about any
word, begun or not. To ask what if, add a heat, a time or both.

What you leave out is taken as it really is. But if the number turns on a partner's secret, you have to
guess:

    You haven't been told her time. Guess, as in: need 2 hot 12:13.

### The ending
When she comes, everyone is shown the ending: what she read, the verdict, a reckoning, and the standing
of any afternoon. The reckoning lets the secrets out. It has a line for each stone, and one for her time
and the water:

    1 EVEN, cool, known to Heron: 13 drops at 12:01, needed 13.
    2 THE, warm, known to Carp: never brushed.
    ...
    Carp knew her time. Of 90 drops, 13 went on words, 11 on hints, and 66 stayed in the bucket.

A line gives that word's last brushing. `needed` is the fewest drops that would have done then,
counting the water that was on the stone already.

Between verses, `look` shows anyone at the place its latest ending, just as it was first sent, and then
who's there now. So does `rejoin`.

### An afternoon
`start` plays a single verse. `start afternoon` begins a run of five stages, and from then on `start`
deals its next verse. None comes twice. The standing tells you how it's going:

    Afternoon: stage 2 of 5, misses 1 of 3, score 14.

A win scores the drops left, and moves up a stage. A loss is a miss, and you play that stage again with
a new deal. The fifth win or the third miss ends the afternoon.

A bucket holds what perfect play takes, plus an allowance for each player and once more, rounded up to
tens. The allowance is 10, 8, 6, 4 and 2 drops at stages 1 to 5, and 6 in a single verse.

The afternoon belongs to the place, so friends can come and go. It waits while only one is there, and
is gone when nobody is left connected.

### If you're cut off
You're given a token when you join. If your connection drops during a verse, your seat and secrets are
kept. The same goes if you take over five minutes for a move, and doze off. Connect again and type
`rejoin TOKEN`. That works even if the server hasn't noticed the drop, so keep the token to yourself.
**Try `rejoin` first,** since `join` may seat you beside your own dead connection.

You lose the seat if you quit, if you hang up between verses, if you're away when she passes, or if nobody
is left connected. If your seat is gone, wait until she has passed, and then `join` your friends' place.
`look` shows any ending that you missed.

## Hosting
For friends on other machines, give `--listen` an address that they can reach. To change the five minutes
for a move, add `--turn-limit SECONDS`, from 1 to 86,400. Games are kept in memory, and end when the server
stops. There are no accounts, and nothing is encrypted, not even a token. So take care who can reach it:

- **A stranger who can name a place can spoil it.** They can join, start a verse and leave with its
  secrets, or hold it up by moving slowly or coming back again and again. A bare `join` meets at the place
  called gate, which anyone can name, so use a word of your own.
- **Joiners who sit idle can fill the park.** It holds 448 connections with 1,024 file descriptors, and
  someone who has joined may stay silent for ever between verses. While it's full, nobody can connect, even
  to `rejoin`. A higher limit on file descriptors makes more room.

## What's proved
The numbers are those of the rules in NOTES.md. A *circle* is the friends at one place, and a player's
*view* is the facts that their screen is drawn from.

1. **The bucket** holds what it did at noon, less the drops brushed and the letters written. No stone
   holds more than was taken out, and nothing deals a verse again while it's under way.
2. **A stone** starts dry, and holds what was brushed on it less its own rate for each minute,
   whatever is played and whoever leaves. Its heat never changes.
3. **A hint** in the game is only ever one that was written, with three letters blanked for each minute
   since. None is gone before its last letter is.
4. **Secrets.** Your view has the true bucket, turns and hints, each stone that's not in a shadow, and
   your own secrets. Your partners' secrets show in it in just three ways:
   - The bucket at noon tells a weighted total of the heats, to within ten drops. **That can give a
     stone away:** in a game for two, about one player in seven could be certain of a partner's.
   - A stone that's been brushed shows how it dries.
   - Her footsteps tell her time in the last three minutes. Until then, the silence tells you that she's
     further off.

   The secrets don't affect the verse, the turns, the shadows or which letters of a hint dry, and the
   random draws for those don't affect the secrets. Whether a move is refused depends on them only
   through the bucket and her coming.

   Your opening, each minute's screen, `look`, refusals and the final paving are drawn from your own view,
   with any afternoon's standing. Your partners hear nothing of a line that you type, unless it starts a
   verse, takes a minute, or is `quit` or `rejoin`.
5. **Every deal can be won** with its whole allowance left, by players who know all of its secrets. Each
   bucket has its stage's allowance, or 6 outside an afternoon. Each secret goes to a player in the deal.
6. **The verdict** is a win exactly when every letter in the final view is legible, and that view shows
   what's on the stones.
7. **A move** is accepted exactly when she hasn't come, it's your turn, the bucket can pay for it, and any
   word that it brushes is the next or one that's begun. It ends the verse exactly when it empties the
   bucket or she comes. Otherwise it's played as it was read, and takes one minute. A refused move changes
   nothing in the game, and nor does any other line but `quit` and `rejoin`.
8. **A token** is accepted at a place exactly when a seat is kept for it there, and gets just that seat.
   A wrong one changes nothing. If you come back during a verse, you're sent only your name, your view as
   it is now, and any afternoon's standing. Your partners are told that you're back, or nothing if your
   seat was still connected. No line from a seated player, hang-up or doze seats anyone or changes a
   token, and a connection that has lost its seat can't change anything at the place.
9. **Hanging up, dozing off and coming back** change nothing in the game but the turns, as long as someone
   stays connected. Coming back leaves the brush where it is, and takes nobody out of the turns. A hang-up
   can only take the brush from the one who hung up, and a doze from one whose time has run out.
10. **A turn's time** starts afresh when the brush changes hands or a minute passes, and no other line,
    hang-up or return restarts it. When it's checked at or after the limit, the holder loses the brush.
    That it's checked on time is only tested.
11. **The reckoning** can't be had until she has come, and is the same for everyone. It has the true
    secrets, and each word's last brushing as it was made. `needed` is the fewest drops that would have
    done then, so a word was whole exactly when it had that many. The drops on words and on hints are
    what the moves spent, and with those left they add up to the bucket at noon.
12. **An afternoon** begins from nothing, and only changes as she reads a verse. That verse counts once:
    as a win that scores the drops left, or as a miss that scores none. The fifth win or the third miss
    ends it, and no other verse does. Joining, leaving, dozing off and coming back don't change it, as
    long as someone stays connected.
13. **Asking `need`** in a verse changes nothing in the game or the turn's time, and your partners are sent
    nothing. Your answer depends only on your own view, when that stone was last shown dry, and the drops
    that were brushed on it in each minute since. **Those drops can give a stone away:** a number may tell
    whether a shadowed or wet stone was gone over, and with the paving, that can tell of its heat.

    **An ending** is kept just as everyone was sent it, doesn't change between verses, and is gone during
    the next. Between verses, `look` sends you just that and who's there, and changes nothing else in the
    circle. Coming back sends the same after your name. Your partners are sent nothing for either.
14. **A number from `need`** is the letters, plus the rate times the minutes left, less what would be on the
    stone, and is never below 0. It goes by any heat and time that you gave, and otherwise by the real
    ones. If you gave neither, and that word is last brushed in that minute, the reckoning's `needed` is
    the same number. A question about a word of the verse always gets a number if you give or know the
    heat, and give a time that's still to come, or give none and know or can hear hers. Just when else it
    gets one is only tested.
15. **Once a stone has been shown dry,** no answer depends on what was brushed on it before. No water is
    counted on a stone that you see blank.
16. **The guess that `need` suggests** keeps your stone and all that you gave, and adds just what it says
    you lack. Asked in the same minute, it gets a number. Wording it and reading it back are only tested.

### Where the proofs stop
They go as far as the text that a circle has ready to send to each player. They don't cover how a view, an
answer, a reckoning or a standing is put into words. Nor do they rule out a crash, except in playing a move
(`Game.play`) and in the winning play of rule 5. They say nothing of timing, or of what players
signal by how much they spend, or by coming and going. The secrets come from a fast generator with a
64-bit seed for each circle, which isn't made to withstand cryptanalysis, and each reckoning shows what
it drew. A token is 60 random bits from the system. Like all else, it's sent unencrypted.

These are only tested:
- Reading a line as a move, finding the stone that it names, drawing a view as text, and the rates 1,
  2 and 4. src/referee.tests checks every screen of whole verses against a plain model. The drawing
  hides the blanks at a hint's ends, though the bucket tells how many letters it had.
- Reading a `need`, finding the stone that it names, wording its answer, and what it's told between
  verses. src/referee.tests checks the answers in a verse against a plain model.
- That the other replies, and the news of who comes and goes, hold no secret.
- That the move which ends a verse is played as it was read, and sends nothing but its last
  minutes and the ending.
- Drawing the reckoning, and putting it after the verdict. src/referee.tests checks those too.
- When `start afternoon` is accepted, drawing the standing, where it's shown, and that no verse comes
  twice in an afternoon. src/place.tests checks those against a plain model.
- That a verse is dealt to just those who are there, and that a circle's two seeds are drawn
  separately. The one in seven is counted by a test, over every deal for two at each stage.
- When a seat is kept or given up, and the order of turns after someone comes back. src/place.tests
  checks those, the turn's time and which ending is shown against a plain model.
- That once nobody is left connected, the verse, its seats, any ending and any afternoon are dropped.
- Which names are one place, and the advice for a refused `join` or `rejoin`.
- Making a token, telling it to just its owner, and finding its place.
- That a line is taken as coming from the player who typed it, and that text reaches the right connection.
- Shadows, joining, many players acting at once, and that the rest of the server doesn't panic.

These are checked as it runs: that a deal has two to four players, dry stones and a minute for each
word, and that a hint holds only printable ASCII.

## The code
src/game.stet has the rules, src/view.stet what a player may know, src/need.stet the sum that's done for
them, and src/reckoning.stet what all may know once she has passed. src/screen.stet draws those.
src/circle.stet runs one group's games, src/afternoon.stet keeps their score, and src/place.stet keeps
its seats and times its turns. src/park.stet holds the places and watches the clock, and src/talk.stet
handles a connection. src/secrecy.stet and src/circle_proofs.stet prove that secrets are kept, by
comparing two games. The verses are in src/verses.stet. NOTES.md has the smaller rules.
