# Notes

## Open questions
- **May the bucket at noon give a heat away?** It's worked out from the heats (see Other rules). Over
  all deals, a player who does the sums can be certain of a partner's stone 1 time in 7 in a game for
  two (and of all three, 1 time in 40), 1 in 22 for three, and 1 in 72 for four. Sizing it for the
  hottest row would end that, but then players who know her time could always win by treating
  every unknown stone as hot, with no hint about heat. It's left as it was.
- **Is there too much water?** Treating every unknown stone as hot, and brushing in the last minutes,
  already wins about 70% of deals for two, 44% for three and 29% for four, if her time is known.
- **Should a player who's cut off get their seat back?** Now their secrets are lost, and if they knew
  her time, nobody does. Coming back would need a token, and a limit on how long the others wait.
- **Should a turn have a time limit?** Without one, a stranger can join the gate, start a verse and
  never move, which keeps everyone else out of that place. Pauses can also carry a message for free.
- **Must the verse be written in order?** The spec doesn't say. The title suggests it, and otherwise
  everyone would brush the stones that they know and nobody would need a hint. So words are begun in
  order, and a word that's been begun can be gone over again. One drop begins a word, so with turns
  to spare, players can leave the real brushing of a stone to whoever knows it.
- **What does a passing shadow do?** Stones dry at a steady rate, so a shadow can't cool one. Here
  it hides a stone from the players while it passes.
- **Is the level of the bucket "passed on"?** Everyone can see it, since nobody could plan without
  it. So partners can tell how much a turn spent, and that signal costs water like any other. Everyone
  also sees whose turn it is and which word is next, even if the last one dried at once.
- **Does a hint take a turn?** The spec only lists brushing and waiting. Here it does.

## Rules that must always hold
1. Water never returns to the bucket. Every word and every hint is paid for from it, and nobody can
   spend more than it holds.
2. Each stone dries at its own steady rate, whatever anyone does.
3. No word that I type reaches my partners, except for the letters that are still wet.
4. My secrets are mine: only I am told how hot my stones are, and only one of us is told when she
   will come. Nothing else that my partners are sent depends on those secrets, except:
   - the bucket at noon, which tells a weighted total of the row's heats to within ten drops. That
     can be enough to be certain of a stone. It says nothing of when she comes.
   - how a stone looks once it's been brushed, which shows how fast it dries.
   - her footsteps in the last three minutes, and the silence before them.
   - what I choose to write and spend.
5. Every verse could be finished with water to spare.
6. We win exactly when every letter is wet as she passes, and we're shown exactly what she read.
7. Nobody can take my turn, and a move that's refused costs nothing.

## Other rules
- A verse has four more words than there are players. Each stone is known to exactly one player, and
  every row has a stone of each heat.
- She comes at one of six minutes, the earliest of which leaves each player a turn to spare.
- The bucket holds what it takes to brush each word once, in the last minutes, plus 6 drops for each
  player and 6 more, rounded up to tens. That takes a drop for each letter, and each stone's rate once
  for itself and once for each word after it.
- Each hint gets a spare stone of its own. It's put in capitals, with single spaces, which are free.
  It may only hold printable ASCII.
- Once the bucket is empty, the remaining minutes pass by themselves.
- No shadow hides a spare stone, or what she reads. Secrets aren't revealed at the end.
- The park names the players. A bare `join` meets at the place called gate.
- A place's name can be in any alphabet. Its case doesn't matter, but its accents do. One that isn't
  UTF-8 is refused.
- Nobody can join a place that has four players or is in the middle of a verse, even to come back.
- If a player leaves, the others take over the turns, even if only one is left. The leaver's secrets
  are lost.
- A turn has no time limit. A visitor who hasn't joined is disconnected after 10 silent minutes, and
  so is anyone who sends a line of over 1,024 bytes or falls more than 64 KB behind.
- Games are kept in memory, and end when the server stops.
