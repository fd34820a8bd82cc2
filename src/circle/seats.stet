// Players join, leave and come back.
part of circle

pub fn Circle.join(edit self, token: Token) -> Player {
  player = Player.all.first_where(each => not @outboxes.has(each)) else fail JoinRefusal.full
  if @round is not none { fail JoinRefusal.playing }
  @outboxes.tell_everyone(screen.news_of_arrival(player))
  @outboxes.open(player, screen.greeting(player))
  @outboxes.tell(player, screen.token_offer(token))
  @outboxes.tell(player, screen.standing(@afternoon))
  @outboxes.tell_everyone(@roll_call())
  player
}

pub fn Circle.leave(edit self, player: Player, how: Departure = :goes_home) {
  // It takes no time, and the others keep their turns.
  claim @minute() == (old self).minute() and is_undisturbed(old self, self)
  claim if (old self).turn() is some(turn) {
    if turn.player == player { @turn()?.player != some(player) } else { @turn() == some(turn) }
  }

  claim if old @round is some(before) and @round is some(after) {
    after.game.turns == before.game.turns.filter(each => each != player)
  }

  @outboxes.close(player)
  @outboxes.tell_everyone(screen.news_of_departure(player, how))
  edit round = @round else return @outboxes.tell_everyone(@roll_call())
  round.game.leave(player)
  @show_everyone((view, viewer) => screen.prompt(view, viewer))
}

// Seats a player again. If they never left, the partners hear nothing of it.
pub fn Circle.come_back(edit self, player: Player) {
  claim is_undisturbed(old self, self) and @turn() == (old self).turn()
  claim if old @round is some(before) and @round is some(after) {
    every partner in before.game.turns { after.game.turns.has(partner) }
  }

  claim is_shown_own_view(self, player)
  claim if (old @outboxes).has(player) {
    identical(@round, old @round) and is_unheard_by_partners(old @outboxes, @outboxes, player)
  } else {
    is_each_told(old @outboxes, @outboxes, _ => "{player.title} is back.\n")
  }

  if not @outboxes.has(player) {
    edit round = @round else panic("a seat was kept between verses")
    round.game.come_back(player)
    @outboxes.tell_everyone(screen.news_of_return(player))
  }

  // What was waiting to be sent is dropped, since it may show letters that have dried.
  @outboxes.open(player, screen.greeting(player))
  round = @round else return @outboxes.tell(player, @ending_and_roll_call())
  @outboxes.tell(player, screen.reminder(round.game.view(player), player, @afternoon))
}
