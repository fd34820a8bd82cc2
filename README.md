# Before the First Word Dries

A game for two to four friends, who write a verse in water on hot paving. SPEC.md describes it.
