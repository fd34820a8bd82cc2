// What comes of each line that a player types.
part of circle

pub type Intent = stays | quits

// Acts on a line that a player typed. One that's refused is only answered to its sender. It's up to
// the caller to send away a player who quits.
pub fn Circle.hear(edit self, player: Player, line: [u8]) -> ignorable Intent {
  // Nobody can take my turn, and a line that takes no minute changes nothing in the game.
  claim if old @round is some(round) and round.game.turns.first() != some(player) {
    @minute() == (old self).minute()
  }

  claim if @minute() == (old self).minute() { identical(@round, old @round) }

  // A move is played as it was typed, if it's fair. No other line takes a minute.
  claim if old @round is some(round) {
    if command.parse(line) returns heard {
      is_played_if_fair(old self, self, player, move_meant(heard, round.game.view(player)))
    } else {
      identical(@round, old @round)
    }
  }

  // If a line neither starts a verse nor takes a minute, the partners are sent nothing.
  claim if @minute() == (old self).minute() {
    is_unheard_by_partners(old @outboxes, @outboxes, player)
  }

  // If it does, they're only sent a drawing of their own view. For the ending, see `show_minute`.
  claim if old @round is none and @round is not none { each_sees_own_opening(old self, self) }

  claim if old @round is not none and @round is not none and @minute() != (old self).minute() {
    each_sees_own_frame(old self, self)
  }

  // Whoever looks is shown their own view.
  claim if old @round is some(round) and command.parse(line) returns :look {
    is_told(old @outboxes, @outboxes, player, screen.frame(round.game.view(player), player))
  }

  // Between verses, they're shown the ending and who's there, and nothing else changes.
  claim if old @round is none and command.parse(line) returns :look {
    is_told(old @outboxes, @outboxes, player, old @ending + (old self).roll_call())
      and identical(self, Circle { ..old self, outboxes: @outboxes })
  }

  // Whoever asks what a word needs is sent just the game's answer to them, and the verse stands.
  claim if old @round is some(round) and command.parse(line) returns :need(stone, what_if) {
    identical(@round, old @round)
      and is_told(
        old @outboxes,
        @outboxes,
        player,
        screen.answer(round.need(player, stone, what_if)),
      )
  }

  heard = command.parse(line) catch mistake {
    @outboxes.tell(player, screen.advice(mistake))
    return :stays
  }

  match heard {
    :start(begins_afternoon) => @start(player, begins_afternoon)
    :brush(stone, drops) => @play(player, view => :brush(try view.find_stone(stone), drops))
    :write(letters) => @play(player, _ => :write(letters))
    :wait => @play(player, _ => :wait)
    :need(stone, what_if) => @answer(player, stone, what_if)
    :look => @look(player)
    :join(_) | :rejoin(_) => @outboxes.tell(player, screen.already_joined)
    :help => @outboxes.tell(player, screen.help)
    :quit => return :quits
  }

  :stays
}

fn Circle.look(edit self, player: Player) {
  round = @round else return @outboxes.tell(player, @ending_and_roll_call())
  @outboxes.tell(player, screen.frame(round.game.view(player), player))
}

fn Circle.answer(edit self, player: Player, stone: Text?, what_if: WhatIf) {
  round = @round else return @outboxes.tell(player, screen.no_verse(@outboxes.players()))
  @outboxes.tell(player, screen.answer(round.need(player, stone, what_if)))
}
