// The friends who have met at one place, their game, and what each of them has yet to be sent.
part circle_secrecy

import random { Rng }
import ./command
import ./deal { Deal, Luck, Players }
import ./game { Game, Move, View, in_step }
import ./player { Player }
import ./screen
import ./verses { Verse }

const max_outbox_size = 64 << 10  // A player who falls further behind than this is disconnected.

// If `is_last` is set, the player's connection ends once the text has been sent.
pub data Outbox { text: Text = "", is_last: Bool = false }

data Round { verse: Verse, game: Game }

pub type Circle {
  outboxes: Map<Player, Outbox> = Map(),
  round: Round? = none,  // This is none between verses.
  verse_number: Size,    // Verses are taken in order, so that none comes twice running.
  luck: Luck,
}

pub table JoinRefusal | advice: Str {
  full                | "Four are there already."
  playing             | "They're in the middle of a verse there."
}

pub fn Circle.new(take luck: Luck) -> Circle {
  Circle { verse_number: luck.open.below(1 << 20), luck }
}

pub fn Circle.is_empty(self) -> Bool { @outboxes.is_empty() }

pub fn Circle.join(edit self) -> Player {
  player = Player.all.first_where(each => not @outboxes.has(each)) else fail JoinRefusal.full
  if @round is not none { fail JoinRefusal.playing }
  @tell_everyone("{player.title} arrives with a brush.\n")
  @outboxes[player] = Outbox { text: "You are {player.title}.\n" }
  @tell_everyone(@roll_call())
  player
}

pub fn Circle.leave(edit self, player: Player) {
  @outboxes.retain((each, _) => each != player)
  @tell_everyone("{player.title} goes home.\n")
  edit round = @round else return @tell_everyone(@roll_call())
  round.game.leave(player)
  @show_everyone((view, viewer) => screen.prompt(view, viewer))
}

fn Circle.roll_call(self) -> Text {
  names = @outboxes.keys().map(player => player.title).join(", ")
  next = if @outboxes.size < 2 { "Waiting for a friend." } else { "Type start when you're ready." }
  "Here: {names}. {next}\n"
}

// Acts on a line that a player typed. One that's refused is only answered to its sender.
pub fn Circle.hear(edit self, player: Player, line: [u8]) {
  heard = command.parse(line) catch mistake { return @tell(player, "{mistake.advice}\n") }
  match heard {
    :join(_) => @tell(player, "You've joined already.\n")
    :start => @start(player)
    :brush(stone, drops) => @play(player, view => :brush(find_stone(view, stone), drops))
    :write(letters) => @play(player, _ => :write(letters))
    :wait => @play(player, _ => :wait)
    :look => {
      round = @round else return @tell(player, @roll_call())
      @tell(player, screen.frame(round.game.view(player), player))
    }
    :help => @tell(player, screen.help)
    :quit => {
      @tell(player, "You shake out your brush and go home.\n")
      @outboxes[player].is_last = true
    }
  }
}

fn Circle.start(edit self, player: Player) {
  if @round is not none { return @tell(player, "You've started already.\n") }
  players = Players.of(@outboxes.keys()) else return @tell(player, "It takes at least two.\n")

  choices = verses.for_circle(players.size)
  verse = choices[@verse_number % choices.size]
  @verse_number += 1
  deal = Deal.new(players, verse, edit @luck)
  @round = Round { verse, game: Game.new(deal, random.new(@luck.open.next())) }
  @show_everyone((view, viewer) => screen.briefing(view) + screen.frame(view, viewer))
}

// If there's no such stone, this returns a position past the row's end, which the game refuses.
fn find_stone(view: View, name: Text?) -> Size {
  wanted = name else return view.words_begun
  for i, stone in view.stones {
    if wanted == stone.word or wanted == "{i + 1}" { return i }
  }

  view.stones.size
}

fn Circle.play(edit self, player: Player, choose_move: fn(View) -> Move) {
  edit round = @round else return @tell(player, "There's no verse yet. {@roll_call()}")
  view = round.game.view(player)
  round.game.play(player, choose_move(view)) catch refusal {
    return @tell(player, screen.refusal(refusal, view))
  }

  @show_minute()

  // With the bucket empty, there's nothing to do but watch.
  while edit @round is some(rest) and rest.game.bucket == 0 {
    rest.game.play(rest.game.turns[0], :wait) catch _ { panic("a wait was refused") }
    @show_minute()
  }
}

// Shows the minute that has just begun, and ends the round if she has come.
fn Circle.show_minute(edit self) {
  round = @round else panic("a minute passed between verses")
  if not round.game.is_over() {
    return @show_everyone((view, viewer) => screen.frame(view, viewer))
  }

  @show_everyone((view, _) => screen.ending(view, round.verse, round.game.is_won()))
  @round = none
  @tell_everyone("\n{@roll_call()}")
}

// Sends each player a drawing of that player's own view.
fn Circle.show_everyone(edit self, draw: fn(View, Player) -> Text) {
  round = @round else panic("there's no game to show")
  for player in @outboxes.keys() { @tell(player, draw(round.game.view(player), player)) }
}

pub fn Circle.has_output(self, player: Player) -> Bool { @outboxes[player].text != "" }

pub fn Circle.take_outbox(edit self, player: Player) -> Outbox {
  outbox = replace(edit @outboxes[player], Outbox {})
  @outboxes[player].is_last = outbox.is_last
  outbox
}

fn Circle.tell(edit self, player: Player, text: Str) {
  edit outbox = @outboxes[player]
  if outbox.is_last { return }
  outbox.is_last = outbox.text.size + text.size > max_outbox_size
  outbox.text.add(if outbox.is_last { "You fell too far behind.\n" } else { text })
}

fn Circle.tell_everyone(edit self, text: Str) {
  for player in @outboxes.keys() { @tell(player, text) }
}
