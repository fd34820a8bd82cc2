// Words all that players are told. This file draws a verse that's under way, and the parts have the
// rest. Until she has passed it's only given a View or an Answer, so it has no secret to let slip.
part screen/notices, screen/replies, screen/ending

import ./afternoon { Afternoon, miss_limit, stage_count }
import ./command { Mistake }
import ./deal { Minute, arrival_window }
import ./game { Answer, Brushing, Reckoning, Refusal, StoneView, Untold, View, WhatIf }
import ./player { Departure, JoinRefusal, Player }
import ./shadow { Caster }
import ./token { Token }
import ./verses { Verse }

// A silent film's title card.
fn caption(text: Str) -> Text { "        ~ {text} ~\n" }

fn clock(minute: Minute) -> Text { "12:{minute.zero_pad(2)}" }

// What a player is shown as a verse begins.
pub fn opening(view: View, viewer: Player, afternoon: Afternoon?) -> Text {
  briefing(view) + standing(afternoon) + frame(view, viewer)
}

// What a player is shown on coming back to a verse.
pub fn reminder(view: View, viewer: Player, afternoon: Afternoon?) -> Text {
  announced_times(view) + standing(afternoon) + frame(view, viewer)
}

fn announced_times(view: View) -> Text {
  (earliest, latest) = arrival_window(view.stones.size, view.order.size)
  "She will pass between {clock(earliest)} and {clock(latest)}. One of you knows when.\n"
}

fn briefing(view: View) -> Text {
  "\n"
    + caption("NOON. THE PAVING SHIMMERS.")
    + "\n"
    + "The verse: {view.stones.map(stone => stone.word).join(" ")}\n"
    + announced_times(view)
    + "Turns go {view.turns.map(player => player.title).join(", ")}. "
    + "Only you see the heats in your row.\n"
}

// What a player is shown each minute until she comes.
pub fn frame(view: View, viewer: Player) -> Text {
  var text = "\n{clock(view.minute)}   {view.bucket.with_noun("drop", "drops")} in the bucket\n\n"
  if view.new_shadow is some(caster) { text.add(caption(passing_shadow(caster)) + "\n") }
  if view.footsteps is some(minutes) { text.add(caption(footsteps(minutes)) + "\n") }
  text.add(row("stone", view, (i, _) => "{i + 1}"))
  text.add(paving(view))
  text.add(row("verse", view, (_, stone) => stone.word))
  text.add(row("heat", view, (_, stone) => stone.heat.map(heat => heat.name) else "?"))
  text.add("\n")

  // Blanks at either end would tell how long the hint once was.
  for hint in view.hints {
    text.add("On {hint.author.title}'s spare stone:  {hint.letters.trim().utf8_lossy()}\n")
  }

  if view.arrival is some(arrival) {
    left = (arrival - view.minute).with_noun("minute", "minutes")
    text.add("Only you know that she comes at {clock(arrival)}, in {left}.\n")
  }

  text + prompt(view, viewer)
}

table passing_shadow(caster: Caster) -> Str {
  :kite    => "A KITE'S SHADOW. NO CHILD IN SIGHT."
  :cloud   => "ONE SMALL CLOUD, IN NO HURRY."
  :parasol => "A PARASOL. NOT HERS."
  :pigeons => "PIGEONS, ON BUSINESS."
  :balloon => "THE BALLOON SELLER. ALL HIS STOCK."
  :ladder  => "TWO MEN. ONE LADDER."
}

table footsteps(minutes_away: Minute) -> Str {
  1    => "HER STEP. ONE MINUTE."
  2    => "FOOTSTEPS ON THE BRIDGE. TWO MINUTES."
  else => "FAR OFF, FOOTSTEPS. THREE MINUTES."
}

pub fn prompt(view: View, viewer: Player) -> Text {
  if view.bucket == 0 { return "There is nothing to do but watch.\n" }
  if view.turns[0] != viewer { return "{view.turns[0].title} has the brush.\n" }
  next = view.stones.get(view.words_begun)
    else return "Your turn: brush WORD DROPS to go over a word, write TEXT or wait.\n"
  "Your turn: brush DROPS for {next.word} ({next.word.size} letters), write TEXT or wait.\n"
}

// A stone has room for its word, or for the name of its heat.
fn width(stone: StoneView) -> Size { max(stone.word.size, 4) }

const margin = 6

fn row(label: Str, view: View, cell: fn(Int, StoneView) -> Text) -> Text {
  var text = label.pad_end(margin)
  for i, stone in view.stones { text.add("  {cell(i, stone).pad_end(width(stone))} ") }
  "{text.trim_end()}\n"
}

fn paving(view: View) -> Text {
  indent = " ".repeat(margin)
  edges = view.stones.map(stone => "-".repeat(width(stone) + 2)).join("+")
  faces = view.stones.map(stone => stone.face.utf8_lossy().pad_end(width(stone))).join(" | ")
  "{indent}+{edges}+\n{indent}| {faces} |\n{indent}+{edges}+\n"
}
