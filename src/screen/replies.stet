// What just its sender is told, for a line that's refused or that asks what a word needs.
part of screen

pub table advice(mistake: Mistake) -> Str {
  :unknown   => "Nobody hears that. The only way to talk is to write. Type help for more.\n"
  :bad_place => "That name didn't arrive as UTF-8. Try plain letters: join pond.\n"
  :bad_brush => "Say how many drops, from 1 up: brush 12, or brush WORD 12.\n"
  :bad_hint  => "Write something in plain letters, digits and marks: write THIRD IS HOT.\n"
  :bad_need  => "Ask like this: need 2, or need 2 hot 12:20.\n"
}

pub const already_started = "You've started already.\n"
pub const afternoon_under_way = "An afternoon is under way. Type start to go on.\n"
pub const too_few_players = "It takes at least two.\n"

pub fn no_verse(players: [Player]) -> Text { "There's no verse yet. {roll_call(players)}" }

pub fn refusal(reason: Refusal, view: View) -> Text {
  match reason {
    :game_over => "She has already passed.\n"
    :not_your_turn => "Not yet: {view.turns[0].title} has the brush.\n"
    :no_such_stone => "Name a word of the verse, as in: brush {view.stones[0].word} 5.\n"
    :out_of_order =>
      "The verse is written in order: {view.stones[view.words_begun].word} is next.\n"
    :not_enough_water => "The bucket only holds {view.bucket.with_noun("drop", "drops")}.\n"
  }
}

// What a player is told for asking what a word needs.
pub fn answer(given: Answer) -> Text {
  match given {
    :needs(word, drops) => "{word} needs {drops.with_noun("drop", "drops")} now.\n"
    :withheld(untold, stone, guess) =>
      "You haven't been told {secret(untold)}. Guess, as in: {question(stone, guess)}.\n"
    :too_early(minute) => "Give a time later than {clock(minute)}.\n"
    :bad_question => advice(:bad_need)
  }
}

// The line that a player would type to ask this.
fn question(stone: Size, what_if: WhatIf) -> Text {
  var line = "need {stone + 1}"
  if what_if.heat is some(heat) { line.add(" {heat.name}") }
  if what_if.arrival is some(time) { line.add(" {clock(time)}") }
  line
}

table secret(untold: Untold) -> Str {
  :heat => "its heat"
  :time => "her time"
  :both => "its heat or her time"
}
