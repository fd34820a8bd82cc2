# Before the First Word Dries

A cooperative game for two to four friends, played over TCP. You brush a verse in water on hot
paving, so that all of it is wet when an old friend walks past. Each of you knows how hot a few
stones are, and only one knows when she will come. The only way to talk is to write on a spare
stone, from the same bucket, and those letters evaporate too.

    stet build
    tmp/main --listen 127.0.0.1:7000

Each player connects with any line-by-line client, such as `nc 127.0.0.1 7000`, and types
`join willow`, or any other word that you've agreed on. When everyone is there, one types `start`.

    12:10   41 drops in the bucket

            ~ FAR OFF, FOOTSTEPS. THREE MINUTES. ~

    stone   1      2       3       4         5      6
          +------+-------+-------+---------+------+--------+
          | OUR  | ///// | TiLtS |         |      |        |
          +------+-------+-------+---------+------+--------+
    verse   OUR    BENCH   TILTS   WITHOUT   YOUR   WEIGHT
    heat    ?      ?       ?       warm      cool   cool

    Only you know that she comes at 12:13, in 3 minutes.
    Your turn: brush DROPS for WITHOUT (7 letters), write TEXT or wait.

## Playing
Each turn is a minute in the park, however long you think. In a minute, a cool stone loses 1 drop, a
warm one 2 and a hot one 4. When she comes, each word must still have a drop for each of its letters.
So WITHOUT, above, needs 7 + 2 × 3 = 13.

| Type | To |
|-|-|
| `brush 13` | brush the next word with 13 drops |
| `brush bench 5` or `brush 2 5` | go over a word again |
| `write THIRD IS HOT` | write a hint, for a drop a letter. It loses 3 letters a minute, the first 3 before it's read |
| `wait` | let the minute pass |
| `look`, `help`, `quit` | see the paving, see the rules, or go home. These take no turn |

`PLUM` is soaked, `plum` is just wet, `p.u.` is too dry, and `////` is hidden by a passing shadow.

## What's proved
The numbers are those of the rules in NOTES.md.

1. **The bucket** holds what it did at noon, less the drops brushed and the letters written. No stone
   holds more than was taken out, and nothing deals a verse again while it's under way.
2. **A stone** starts dry, and holds what was brushed on it less its own rate for each minute,
   whatever is played and whoever leaves. Its heat never changes.
3. **A hint** in the game is only ever one that was written, with three letters blanked for each minute
   since. None is gone before its last letter is.
4. **Secrets.** A player's view has the true bucket, turns and hints, each stone that's not in a
   shadow, and their own secrets. It depends on the others' secrets in just three ways:
   - The bucket at noon tells a weighted total of the heats, to within ten drops. **That can give a
     stone away:** in a game for two, one player in seven could be certain of a partner's.
   - A stone that's been brushed shows how it dries.
   - Her footsteps give the time away, in the last three minutes only.

   From the deal on, the secrets have no say in the verse, the turns, the shadows, which letters of a
   hint dry, or which moves are refused, except through the bucket and her coming. The luck that
   settles the turns, the shadows and the hints has no say in the secrets either.
   Each player's opening, minutes, `look`, refused moves and ending are drawn from their own view. A
   line that neither starts a verse nor takes a minute sends the partners nothing, except that
   they're told when a player quits.
5. **Every deal can be won** with at least 18 drops left, by players who know all of its secrets. No
   secret is dealt to an empty seat.
6. **The verdict** is a win exactly when every letter in the final view is legible, and that view shows
   what's on the stones.
7. **A move** is accepted exactly when she hasn't come, it's that player's turn, the bucket can pay for
   it, and any word that it brushes is the next or one that's begun. It ends the verse exactly when it
   empties the bucket or she comes. Otherwise it's played as it was read, and takes one minute. A
   refused move changes nothing in the game, and nor does any other line but `quit`.

### Where the proofs stop
They go as far as the text that a circle queues for each player, and take the drawing of a view as
given. They cover calls that return, though `Game.play` and the winning play of rule 5 are also proved
never to panic. They say nothing of timing, or of what players signal by how much they spend. The
secrets come from a fast generator with a 64-bit seed for each circle, which isn't made to withstand
cryptanalysis.

These are only tested:
- Reading a line as a move, finding the stone that it names, drawing a view as text, and the rates 1,
  2 and 4. src/referee.tests checks every screen of whole verses against a plain model. The drawing
  hides the blanks at a hint's ends, though the bucket tells how many letters it had.
- That the other replies, and the news of who comes and goes, hold no secret.
- That the move which ends a verse is played as it was read, and sends nothing but its last
  minutes and the ending.
- That a verse is dealt to just those who are there, and that a circle's two seeds are drawn
  separately. The one in seven is counted by a test, over every deal for two.
- Shadows, joining, carrying text to and from the right connection, many players acting at once, and
  that the rest of the server doesn't panic.

These are checked as it runs: that a deal has two to four players, dry stones and a minute for each
word, and that a hint holds only printable ASCII.

## The code
src/game.stet has the rules, and src/view.stet what a player may know, which src/screen.stet draws.
src/circle.stet runs one group's games, src/park.stet holds the groups, and src/talk.stet handles a
connection. src/secrecy.stet and src/circle_proofs.stet prove that secrets are kept, by comparing two
games. The verses are in src/verses.stet. NOTES.md has the smaller rules.
