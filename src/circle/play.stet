// A verse is started, played minute by minute, and ended.
part of circle

fn Circle.start(edit self, player: Player, begins_afternoon: Bool) {
  claim if old @round is none and @round is some(round) {
    is_freshly_dealt(round.game, allowance_due(@afternoon))
  }

  claim if old @round is none and @round is not none {
    each_sees_own_opening(old self, self)
  } else {
    identical(@round, old @round) and is_unheard_by_partners(old @outboxes, @outboxes, player)
  }

  if @round is not none { return @outboxes.tell(player, screen.already_started) }
  if begins_afternoon and @afternoon is not none {
    return @outboxes.tell(player, screen.afternoon_under_way)
  }

  players =
    Players.of(@outboxes.players()) else return @outboxes.tell(player, screen.too_few_players)
  if begins_afternoon { @afternoon = Afternoon.new() }

  @round = Round.new(players, @verse_number, edit @luck, allowance_in(@afternoon))
  @verse_number += 1
  @ending = ""
  afternoon = @afternoon
  @show_everyone((view, viewer) => screen.opening(view, viewer, afternoon))
}

fn Circle.play(edit self, player: Player, choose_move: fn(View) -> Move?) {
  claim if old @round is some(round) {
    is_played_if_fair(old self, self, player, choose_move(round.game.view(player)))
  }

  claim if (old @round)?.game.turns.first() != some(player) { @minute() == (old self).minute() }
  claim if @minute() == (old self).minute() {
    identical(@round, old @round) and is_unheard_by_partners(old @outboxes, @outboxes, player)
  }

  claim if @round is not none and @minute() != (old self).minute() {
    each_sees_own_frame(old self, self)
  }

  // A refusal is worded from the mover's own view.
  claim if old @round is some(round) and @minute() == (old self).minute() {
    any reason: Refusal {
      is_told(old @outboxes, @outboxes, player, screen.refusal(reason, round.game.view(player)))
    }
  }

  edit round = @round else return @outboxes.tell(player, screen.no_verse(@outboxes.players()))
  view = round.game.view(player)
  round.play(player, choose_move(view)) catch refusal {
    return @outboxes.tell(player, screen.refusal(refusal, view))
  }

  @show_minute()

  // These steps keep the proof quick.
  spec shown = self

  @watch_if_dry()
  prove @round is none or identical(self, shown)
}

// With the bucket empty, there's nothing to do but watch.
fn Circle.watch_if_dry(edit self) {
  claim if (old @round)?.game.bucket == some(0) {
    @round is none
  } else {
    identical(self, old self)
  }

  while edit @round is some(rest) and rest.game.bucket == 0 {
    rest.game.play(rest.game.turns[0], :wait) catch _ { panic("a wait was refused") }
    @show_minute()
  }
}

// Shows the minute that has just begun, and ends the round if she has come.
fn Circle.show_minute(edit self) {
  // Each player is shown their own view. In the end, all are sent the ending that's kept, which has
  // the game's own paving, verdict and reckoning.
  claim (@round is none) == (old @round is some(round) and round.game.is_over())
  claim if old @round is some(round) and round.game.is_over() {
    identical(@last_read, some(round.game))
      and @ending == round.ending(counted(old @afternoon, round.game))
  }

  claim if old @round is some(round) {
    if round.game.is_over() {
      is_each_told(old @outboxes, @outboxes, _ => @ending + @roll_call())
    } else {
      identical(@round, old @round) and each_sees_own_frame(old self, self)
    }
  }

  round = @round else panic("a minute passed between verses")
  if not round.game.is_over() {
    return @show_everyone((view, viewer) => screen.frame(view, viewer))
  }

  standing = counted(@afternoon, round.game)
  @ending = round.ending(standing)
  @last_read = proof_only(some(round.game))
  @round = none
  @afternoon = if standing is some(run) and run.is_over() { none } else { standing }
  @outboxes.tell_everyone(@ending_and_roll_call())
}
