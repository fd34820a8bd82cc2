// An ending is all that everyone is shown when she has come: what she read, the verdict, the
// reckoning and any afternoon's standing.
part of screen

// The first half of an ending.
pub fn reading_and_verdict(view: View, verse: Verse, is_won: Bool) -> Text {
  reading = view.stones.map(stone => stone.face.utf8_lossy().upper_ascii()).join(" ")
  verdict = if is_won {
    "Every letter was wet, with {view.bucket.with_noun("drop", "drops")} to spare. You win."
  } else {
    "It should have read: {verse.line}"
  }

  "\n{clock(view.minute)}\n"
    + caption("SHE IS HERE. SHE LOOKS DOWN.")
    + "\n"
    + paving(view)
    + "\nShe reads: \"{reading}\"\n\n"
    + caption(if is_won { verse.reply[..] } else { puzzlement(reading, verse) })
    + "\n{verdict}\n"
}

// That half is drawn from just the parts of a view that everyone shares.
pub proof fn readings_are_alike(a: View, b: View, verse: Verse, is_won: Bool) {
  require a.minute == b.minute, a.bucket == b.bucket, a.stones.size == b.stones.size
  require every i, stone in a.stones {
    stone.word == b.stones[i].word and stone.face == b.stones[i].face
  }

  claim if reading_and_verdict(a, verse, is_won) returns one {
    if reading_and_verdict(b, verse, is_won) returns other { one == other }
  }
}

fn puzzlement(reading: Str, verse: Verse) -> Str {
  letters = verse.line.bytes.count(byte => byte.is_letter())
  reaction(100 * reading.bytes.count(byte => byte.is_letter()) / letters)
}

table reaction(percent_read: Int) -> Str {
  0       => "ONLY PAVING. SHE WALKS ON."
  1..=39  => "SHE LOOKS UP FOR RAIN."
  40..=79 => "SHE ADMIRES THE PENMANSHIP, AND WALKS ON."
  else    => "SHE ALMOST SMILES. IT WILL NAG HER ALL DAY."
}

// The second half of an ending.
pub fn reckoning_and_standing(tally: Reckoning, afternoon: Afternoon?) -> Text {
  reckoning(tally) + standing(afternoon) + "\n"
}

fn reckoning(tally: Reckoning) -> Text {
  var text = "\n"
  for i, stone in tally.stones {
    text.add("{i + 1} {stone.word}, {stone.heat.name}, known to {stone.known_to.title}: ")
    text.add("{last_brushing(stone.last_brushing)}.\n")
  }

  text
    + "{tally.lookout.title} knew her time. Of {tally.at_noon} drops, "
    + "{tally.on_words} went on words, {tally.on_hints} on hints, "
    + "and {tally.left} stayed in the bucket.\n"
}

fn last_brushing(brushing: Brushing?) -> Text {
  last = brushing else return "never brushed"
  "{last.drops.with_noun("drop", "drops")} at {clock(last.minute)}, needed {last.needed}"
}

// How an afternoon stands, or how it ended. Outside one, this is empty.
pub fn standing(afternoon: Afternoon?) -> Text {
  run = afternoon else return ""
  if run.is_over() { return closing(run) }
  "Afternoon: stage {run.stage()} of {stage_count}, misses {run.misses} of {miss_limit}, "
    + "score {run.score}.\n"
}

fn closing(run: Afternoon) -> Text {
  last_card = if run.is_won() {
    "EVENING. SHE ASKS TO BORROW A BRUSH."
  } else {
    "THE SHADOWS LENGTHEN. SHE TAKES ANOTHER PATH."
  }

  "\n{caption(last_card)}\n"
    + "The afternoon is over: won {run.wins}, missed {run.misses}, score {run.score}.\n"
}
