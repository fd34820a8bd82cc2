# Before the First Word Dries

A cooperative game for two to four friends, played over TCP. You brush a verse in water on hot
paving, so that all of it is wet when an old friend walks past. Each of you knows how hot a few
stones are, and only one knows when she will come. The only way to talk is to write on a spare
stone, from the same bucket, and those letters evaporate too.

    stet build
    tmp/main --listen 127.0.0.1:7000

Each player connects with any line-by-line client, such as `nc 127.0.0.1 7000`, and types
`join willow`, or any other word that you've agreed on. When everyone is there, one types `start`.

    12:10   41 drops in the bucket

            ~ FAR OFF, FOOTSTEPS. THREE MINUTES. ~

    stone   1      2       3       4         5      6
          +------+-------+-------+---------+------+--------+
          | OUR  | ///// | TiLtS |         |      |        |
          +------+-------+-------+---------+------+--------+
    verse   OUR    BENCH   TILTS   WITHOUT   YOUR   WEIGHT
    heat    ?      ?       ?       warm      cool   cool

    Only you know that she comes at 12:13, in 3 minutes.
    Your turn: brush DROPS for WITHOUT (7 letters), write TEXT or wait.

## Playing
Each turn is a minute in the park, however long you think. In a minute, a cool stone loses 1 drop, a
warm one 2 and a hot one 4. When she comes, each word must still have a drop for each of its letters.
So WITHOUT, above, needs 7 + 2 × 3 = 13.

| Type | To |
|-|-|
| `brush 13` | brush the next word with 13 drops |
| `brush bench 5` or `brush 2 5` | go over a word again |
| `write THIRD IS HOT` | write a hint, for a drop a letter. It loses 3 letters a minute, the first 3 before it's read |
| `wait` | let the minute pass |
| `look`, `help`, `quit` | see the paving, see the rules, or go home. These take no turn |

`PLUM` is soaked, `plum` is just wet, `p.u.` is too dry, and `////` is hidden by a passing shadow.

## What's proved
- The bucket never gains water. A move takes exactly the drops brushed or the letters written.
- Every move dries each stone in the row by its own rate, and no stone's heat ever changes.
- When a hint dries, it loses three letters, or all if it has fewer, and the rest stay as written.
- A move only succeeds in its player's turn, and one that's refused changes nothing in the game.
- A player's view of the game has that player's secrets, and doesn't depend on anyone else's, apart
  from how the stones look, the level of the bucket and her footsteps in the last three minutes.
- Every deal can be won with at least 18 drops left, by players who know all of its secrets.
- The verse is won exactly when every letter in the final view is legible.

The proofs cover calls that return. These are only tested: that dealing and playing don't panic, that
each hint dries once a minute, reading commands, drawing a view as text and sending it to the right
player, shadows, joining and leaving, and many players acting at once.

## The code
src/game.stet has the rules, and src/view.stet what a player may know, which src/screen.stet draws.
src/circle.stet runs one group's games, src/park.stet holds the groups, and src/talk.stet handles a
connection. The verses are in src/verses.stet. NOTES.md has the smaller rules.
