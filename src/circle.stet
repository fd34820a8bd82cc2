// The friends who have met at one place, their game, and what each of them has yet to be sent.
part circle_proofs

import random { Rng }
import ./afternoon { Afternoon, allowance_in, counted, is_one_verse_on }
import ./command { Command }
import ./deal { Luck, Minute, Players }
import ./game {
  Game, Move, Refusal, View, WhatIf, comes_as_announced, differs_only_in_turns, follows_by,
  goes_on_from, have_same_secrets, in_step, is_fair, is_freshly_dealt, is_last_move,
}
import ./outbox { Outbox, Outboxes, holds_just, is_each_told, is_told, is_unheard_by_partners }
import ./player { Departure, JoinRefusal, Player }
import ./round { Round }
import ./screen
import ./token { Token }

pub data Turn { player: Player, minute: Minute }

pub type Circle {
  outboxes: Outboxes = Outboxes(),  // A player who's away has none.
  round: Round? = none,             // This is none between verses.
  afternoon: Afternoon? = none,     // This is none again as soon as one is over.
  ending: Text = "",                // the latest, as it was sent, until the next verse starts
  verse_number: Size,
  luck: Luck,
  last_read: ProofOnly<Game?> = proof_only(none),  // the latest game, as it was when she came
}
  // A verse that's under way is only ever played on. It's never dealt again, refilled or rewound.
  claim every method {
    if old @round is some(before) and @round is some(after) {
      after.verse == before.verse and goes_on_from(after.game, before.game)
    }
  }

  // She always comes between the two times that were announced, which `need` relies on.
  claim if @round is some(round) { comes_as_announced(round.game) }

  // Nothing draws on the luck during a verse, so how one went has no say in the next.
  claim every method {
    if old @round is not none {
      identical(@luck, old @luck) and @verse_number == old @verse_number
    }
  }

  // A verse only ends when she reads it, and then it's counted once. Nothing else changes an
  // afternoon, except that a new one can begin from nothing as a verse is dealt.
  claim every method {
    if old @round is some(before) and @round is none {
      @last_read is some(read)
        and read.is_over()
        and goes_on_from(read, before.game)
        and is_counted(old @afternoon, @afternoon, read)
    } else {
      @afternoon == old @afternoon or is_afternoon_begun(old self, self)
    }
  }

  claim if @afternoon is some(run) { run.wins < 5 and run.misses < 3 }

  // An ending is kept as it is between verses, and is never there during one.
  claim every method {
    if old @round is none and @round is none { @ending == old @ending }
  }
  claim if @round is not none { @ending == "" }

pub fn Circle.new(take luck: Luck) -> Circle {
  Circle { verse_number: luck.open.below(1 << 20), luck }
}

pub fn Circle.is_playing(self) -> Bool { @round is not none }

// Who has the brush, and in which minute. It changes with each move, even for a player who's alone.
pub fn Circle.turn(self) -> Turn? {
  round = try @round
  Turn { player: try round.game.turns.first(), minute: round.game.minute }
}

pub fn Circle.join(edit self, token: Token) -> Player {
  player = Player.all.first_where(each => not @outboxes.has(each)) else fail JoinRefusal.full
  if @round is not none { fail JoinRefusal.playing }
  @outboxes.tell_everyone(screen.news_of_arrival(player))
  @outboxes.open(player, screen.greeting(player))
  @outboxes.tell(player, screen.token_offer(token))
  @outboxes.tell(player, screen.standing(@afternoon))
  @outboxes.tell_everyone(@roll_call())
  player
}

pub fn Circle.leave(edit self, player: Player, how: Departure = :goes_home) {
  // It takes no time, and the others keep their turns.
  claim @minute() == (old self).minute() and is_undisturbed(old self, self)
  claim if (old self).turn() is some(turn) {
    if turn.player == player { @turn()?.player != some(player) } else { @turn() == some(turn) }
  }

  claim if old @round is some(before) and @round is some(after) {
    after.game.turns == before.game.turns.filter(each => each != player)
  }

  @outboxes.close(player)
  @outboxes.tell_everyone(screen.news_of_departure(player, how))
  edit round = @round else return @outboxes.tell_everyone(@roll_call())
  round.game.leave(player)
  @show_everyone((view, viewer) => screen.prompt(view, viewer))
}

// Seats a player again. If they never left, the partners hear nothing of it.
pub fn Circle.come_back(edit self, player: Player) {
  claim is_undisturbed(old self, self) and @turn() == (old self).turn()
  claim if old @round is some(before) and @round is some(after) {
    every partner in before.game.turns { after.game.turns.has(partner) }
  }

  claim is_shown_own_view(self, player)
  claim if (old @outboxes).has(player) {
    identical(@round, old @round) and is_unheard_by_partners(old @outboxes, @outboxes, player)
  } else {
    is_each_told(old @outboxes, @outboxes, _ => "{player.title} is back.\n")
  }

  if not @outboxes.has(player) {
    edit round = @round else panic("a seat was kept between verses")
    round.game.come_back(player)
    @outboxes.tell_everyone(screen.news_of_return(player))
  }

  // What was waiting to be sent is dropped, since it may show letters that have dried.
  @outboxes.open(player, screen.greeting(player))
  round = @round else return @outboxes.tell(player, @ending_and_roll_call())
  @outboxes.tell(player, screen.reminder(round.game.view(player), player, @afternoon))
}

// All that there is to see between verses. Any afternoon's standing is in the ending.
fn Circle.ending_and_roll_call(self) -> Text { @ending + @roll_call() }

fn Circle.roll_call(self) -> Text { screen.roll_call(@outboxes.players()) }

pub type Intent = stays | quits

// Acts on a line that a player typed. One that's refused is only answered to its sender. It's up to
// the caller to send away a player who quits.
pub fn Circle.hear(edit self, player: Player, line: [u8]) -> ignorable Intent {
  // Nobody can take my turn, and a line that takes no minute changes nothing in the game.
  claim if old @round is some(round) and round.game.turns.first() != some(player) {
    @minute() == (old self).minute()
  }

  claim if @minute() == (old self).minute() { identical(@round, old @round) }

  // A move is played as it was typed, if it's fair. No other line takes a minute.
  claim if old @round is some(round) {
    if command.parse(line) returns heard {
      is_played_if_fair(old self, self, player, move_meant(heard, round.game.view(player)))
    } else {
      identical(@round, old @round)
    }
  }

  // If a line neither starts a verse nor takes a minute, the partners are sent nothing.
  claim if @minute() == (old self).minute() {
    is_unheard_by_partners(old @outboxes, @outboxes, player)
  }

  // If it does, they're only sent a drawing of their own view. For the ending, see `show_minute`.
  claim if old @round is none and @round is not none { each_sees_own_opening(old self, self) }

  claim if old @round is not none and @round is not none and @minute() != (old self).minute() {
    each_sees_own_frame(old self, self)
  }

  // Whoever looks is shown their own view.
  claim if old @round is some(round) and command.parse(line) returns :look {
    is_told(old @outboxes, @outboxes, player, screen.frame(round.game.view(player), player))
  }

  // Between verses, they're shown the ending and who's there, and nothing else changes.
  claim if old @round is none and command.parse(line) returns :look {
    is_told(old @outboxes, @outboxes, player, old @ending + (old self).roll_call())
      and identical(self, Circle { ..old self, outboxes: @outboxes })
  }

  // Whoever asks what a word needs is sent just the game's answer to them, and the verse stands.
  claim if old @round is some(round) and command.parse(line) returns :need(stone, what_if) {
    identical(@round, old @round)
      and is_told(
        old @outboxes,
        @outboxes,
        player,
        screen.answer(round.need(player, stone, what_if)),
      )
  }

  heard = command.parse(line) catch mistake {
    @outboxes.tell(player, screen.advice(mistake))
    return :stays
  }

  match heard {
    :start(begins_afternoon) => @start(player, begins_afternoon)
    :brush(stone, drops) => @play(player, view => :brush(try view.find_stone(stone), drops))
    :write(letters) => @play(player, _ => :write(letters))
    :wait => @play(player, _ => :wait)
    :need(stone, what_if) => @answer(player, stone, what_if)
    :look => @look(player)
    :join(_) | :rejoin(_) => @outboxes.tell(player, screen.already_joined)
    :help => @outboxes.tell(player, screen.help)
    :quit => return :quits
  }

  :stays
}

fn Circle.look(edit self, player: Player) {
  round = @round else return @outboxes.tell(player, @ending_and_roll_call())
  @outboxes.tell(player, screen.frame(round.game.view(player), player))
}

fn Circle.start(edit self, player: Player, begins_afternoon: Bool) {
  claim if old @round is none and @round is some(round) {
    is_freshly_dealt(round.game, allowance_due(@afternoon))
  }

  claim if old @round is none and @round is not none {
    each_sees_own_opening(old self, self)
  } else {
    identical(@round, old @round) and is_unheard_by_partners(old @outboxes, @outboxes, player)
  }

  if @round is not none { return @outboxes.tell(player, screen.already_started) }
  if begins_afternoon and @afternoon is not none {
    return @outboxes.tell(player, screen.afternoon_under_way)
  }

  players =
    Players.of(@outboxes.players()) else return @outboxes.tell(player, screen.too_few_players)
  if begins_afternoon { @afternoon = Afternoon.new() }

  @round = Round.new(players, @verse_number, edit @luck, allowance_in(@afternoon))
  @verse_number += 1
  @ending = ""
  afternoon = @afternoon
  @show_everyone((view, viewer) => screen.opening(view, viewer, afternoon))
}

fn Circle.answer(edit self, player: Player, stone: Text?, what_if: WhatIf) {
  round = @round else return @outboxes.tell(player, screen.no_verse(@outboxes.players()))
  @outboxes.tell(player, screen.answer(round.need(player, stone, what_if)))
}

fn Circle.play(edit self, player: Player, choose_move: fn(View) -> Move?) {
  claim if old @round is some(round) {
    is_played_if_fair(old self, self, player, choose_move(round.game.view(player)))
  }

  claim if (old @round)?.game.turns.first() != some(player) { @minute() == (old self).minute() }
  claim if @minute() == (old self).minute() {
    identical(@round, old @round) and is_unheard_by_partners(old @outboxes, @outboxes, player)
  }

  claim if @round is not none and @minute() != (old self).minute() {
    each_sees_own_frame(old self, self)
  }

  // A refusal is worded from the mover's own view.
  claim if old @round is some(round) and @minute() == (old self).minute() {
    any reason: Refusal {
      is_told(old @outboxes, @outboxes, player, screen.refusal(reason, round.game.view(player)))
    }
  }

  edit round = @round else return @outboxes.tell(player, screen.no_verse(@outboxes.players()))
  view = round.game.view(player)
  round.play(player, choose_move(view)) catch refusal {
    return @outboxes.tell(player, screen.refusal(refusal, view))
  }

  @show_minute()

  // These steps keep the proof quick.
  spec shown = self
  prove if @round is not none { each_sees_own_frame(old self, self) }

  @watch_if_dry()
  prove @round is none or identical(self, shown)
}

// With the bucket empty, there's nothing to do but watch.
fn Circle.watch_if_dry(edit self) {
  claim if (old @round)?.game.bucket == some(0) {
    @round is none
  } else {
    identical(self, old self)
  }

  while edit @round is some(rest) and rest.game.bucket == 0 {
    rest.game.play(rest.game.turns[0], :wait) catch _ { panic("a wait was refused") }
    @show_minute()
  }
}

// Shows the minute that has just begun, and ends the round if she has come.
fn Circle.show_minute(edit self) {
  // Each player is shown their own view. In the end, all are sent the ending that's kept, which has
  // the game's own paving, verdict and reckoning.
  claim (@round is none) == (old @round is some(round) and round.game.is_over())
  claim if old @round is some(round) and round.game.is_over() {
    identical(@last_read, some(round.game))
      and @ending == round.ending(counted(old @afternoon, round.game))
  }

  claim if old @round is some(round) {
    if round.game.is_over() {
      is_each_told(old @outboxes, @outboxes, _ => @ending + @roll_call())
    } else {
      identical(@round, old @round) and each_sees_own_frame(old self, self)
    }
  }

  round = @round else panic("a minute passed between verses")
  if not round.game.is_over() {
    return @show_everyone((view, viewer) => screen.frame(view, viewer))
  }

  standing = counted(@afternoon, round.game)
  @ending = round.ending(standing)
  @last_read = proof_only(some(round.game))
  @round = none
  @afternoon = if standing is some(run) and run.is_over() { none } else { standing }
  @outboxes.tell_everyone(@ending_and_roll_call())
}

fn Circle.show_everyone(edit self, draw: fn(View, Player) -> Text) {
  claim @outboxes.players() == (old @outboxes).players()
  claim each_sees_own_view(old self, self, draw)

  round = @round else panic("there's no game to show")
  @outboxes.tell_each(viewer => draw(round.game.view(viewer), viewer))
}

pub fn Circle.has_output(self, player: Player) -> Bool { @outboxes.has_output(player) }

pub fn Circle.take_outbox(edit self, player: Player) -> Outbox { @outboxes.take_outbox(player) }
