// The friends who have met at one place: what's kept for them, and the rules that every change to
// it has to keep. The parts make the changes.
part circle/seats, circle/lines, circle/play, circle/terms, circle/secrecy

import random { Rng }
import ./afternoon { Afternoon, allowance_in, counted, is_one_verse_on }
import ./command { Command }
import ./deal { Luck, Minute, Players }
import ./game {
  Game, Move, Refusal, View, WhatIf, comes_as_announced, differs_only_in_turns, follows_by,
  goes_on_from, have_same_secrets, in_step, is_fair, is_freshly_dealt, is_last_move,
}
import ./outbox { Outbox, Outboxes, holds_just, is_each_told, is_told, is_unheard_by_partners }
import ./player { Departure, JoinRefusal, Player }
import ./round { Round }
import ./screen
import ./token { Token }

pub data Turn { player: Player, minute: Minute }

pub type Circle {
  outboxes: Outboxes = Outboxes(),  // A player who's away has none.
  round: Round? = none,             // This is none between verses.
  afternoon: Afternoon? = none,     // This is none again as soon as one is over.
  ending: Text = "",                // the latest, as it was sent, until the next verse starts
  verse_number: Size,
  luck: Luck,
  last_read: ProofOnly<Game?> = proof_only(none),  // the latest game, as it was when she came
}
  // A verse that's under way is only ever played on. It's never dealt again, refilled or rewound.
  claim every method {
    if old @round is some(before) and @round is some(after) {
      after.verse == before.verse and goes_on_from(after.game, before.game)
    }
  }

  // She always comes between the two times that were announced, which `need` relies on.
  claim if @round is some(round) { comes_as_announced(round.game) }

  // Nothing draws on the luck during a verse, so how one went has no say in the next.
  claim every method {
    if old @round is not none {
      identical(@luck, old @luck) and @verse_number == old @verse_number
    }
  }

  // A verse only ends when she reads it, and then it's counted once. Nothing else changes an
  // afternoon, except that a new one can begin from nothing as a verse is dealt.
  claim every method {
    if old @round is some(before) and @round is none {
      @last_read is some(read)
        and read.is_over()
        and goes_on_from(read, before.game)
        and is_counted(old @afternoon, @afternoon, read)
    } else {
      @afternoon == old @afternoon or is_afternoon_begun(old self, self)
    }
  }

  claim if @afternoon is some(run) { run.wins < 5 and run.misses < 3 }

  // An ending is kept as it is between verses, and is never there during one.
  claim every method {
    if old @round is none and @round is none { @ending == old @ending }
  }
  claim if @round is not none { @ending == "" }

pub fn Circle.new(take luck: Luck) -> Circle {
  Circle { verse_number: luck.open.below(1 << 20), luck }
}

pub fn Circle.is_playing(self) -> Bool { @round is not none }

// Who has the brush, and in which minute. It changes with each move, even for a player who's alone.
pub fn Circle.turn(self) -> Turn? {
  round = try @round
  Turn { player: try round.game.turns.first(), minute: round.game.minute }
}

// All that there is to see between verses. Any afternoon's standing is in the ending.
fn Circle.ending_and_roll_call(self) -> Text { @ending + @roll_call() }

fn Circle.roll_call(self) -> Text { screen.roll_call(@outboxes.players()) }

// Sends each player a drawing of that player's own view.
fn Circle.show_everyone(edit self, draw: fn(View, Player) -> Text) {
  claim @outboxes.players() == (old @outboxes).players()
  claim each_sees_own_view(old self, self, draw)

  round = @round else panic("there's no game to show")
  @outboxes.tell_each(viewer => draw(round.game.view(viewer), viewer))
}

pub fn Circle.has_output(self, player: Player) -> Bool { @outboxes.has_output(player) }

pub fn Circle.take_outbox(edit self, player: Player) -> Outbox { @outboxes.take_outbox(player) }
