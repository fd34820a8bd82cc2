# Notes

## Open questions
- **Must the verse be written in order?** The spec doesn't say. The title suggests it, and otherwise
  everyone would brush the stones that they know and nobody would need a hint. So words are begun in
  order, and a word that's been begun can be gone over again.
- **What does a passing shadow do?** Stones dry at a steady rate, so a shadow can't cool one. Here
  it hides a stone from the players while it passes.
- **Is the level of the bucket "passed on"?** Everyone can see it, since nobody could plan without
  it. So partners can tell how much a turn spent, and that signal costs water like any other.

## Rules that must always hold
1. Water never returns to the bucket. Every word and every hint is paid for from it, and nobody can
   spend more than it holds.
2. Each stone dries at its own steady rate, whatever anyone does.
3. Nothing that I type reaches my partners, except the letters that are still wet.
4. My secrets are mine: only I am told how hot my stones are, and only one of us is told when she
   will come.
5. Every verse could be finished with water to spare.
6. We win exactly when every letter is wet as she passes, and we're shown exactly what she read.
7. Nobody can take my turn, and a move that's refused costs nothing.
