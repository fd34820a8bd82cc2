// The terms that the circle's claims use.
part of circle

spec fn Circle.minute(self) -> Int? {
  if @round is some(round) { some(round.game.minute) } else { none }
}

spec fn move_meant(heard: Command, view: View) -> Move? {
  match heard {
    :brush(stone, drops) => if view.find_stone(stone) is some(at) {
      some(:brush(at, drops))
    } else {
      none
    }
    :write(letters) => some(:write(letters))
    :wait => some(:wait)
    else => none
  }
}

// Nothing changes without a fair move. A fair one is the only move made, unless it ends the verse.
spec fn is_played_if_fair(before: Circle, after: Circle, player: Player, meant: Move?) -> Bool {
  was = before.round else return false
  move = meant else return identical(after.round, before.round)
  if not is_fair(was.game, player, move) { return identical(after.round, before.round) }
  now = after.round else return is_last_move(was.game, move)
  follows_by(now.game, was.game, move) and not is_last_move(was.game, move)
}

spec fn allowance_due(afternoon: Afternoon?) -> Int {
  if afternoon is some(run) { 10 - 2 * run.wins } else { 6 }
}

spec fn is_afternoon_begun(before: Circle, after: Circle) -> Bool {
  before.round is none
    and before.afternoon is none
    and after.round is not none
    and after.afternoon is some(run)
    and run.wins == 0
    and run.misses == 0
    and run.score == 0
}

// The fifth win or the third miss ends an afternoon, and any other verse takes it one verse on.
spec fn is_counted(before: Afternoon?, after: Afternoon?, game: Game) -> Bool {
  was = before else return after is none
  is_last = if game.is_won() { was.wins == 4 } else { was.misses == 2 }
  if is_last { after is none } else { after is some(now) and is_one_verse_on(was, now, game) }
}

// Whether the verse stands just as it did, with the same minute, stones, hints, bucket and secrets,
// and so does any afternoon.
pub spec fn is_undisturbed(before: Circle, after: Circle) -> Bool {
  if after.afternoon != before.afternoon { return false }
  was = before.round else return after.round is none
  after.round is some(now) and now.verse == was.verse and differs_only_in_turns(now.game, was.game)
}

// Whether all that's waiting for a player is their name, and their own view as it is now. Between
// verses, that's the ending and who's there.
pub spec fn is_shown_own_view(circle: Circle, player: Player) -> Bool {
  round = circle.round else return holds_just(
    circle.outboxes,
    player,
    screen.greeting(player),
    circle.ending_and_roll_call(),
  )
  reminder = screen.reminder(round.game.view(player), player, circle.afternoon)
  holds_just(circle.outboxes, player, screen.greeting(player), reminder)
}

// Whether each player was sent just a drawing of their own view, as it is now.
spec fn each_sees_own_view(before: Circle, after: Circle, draw: fn(View, Player) -> Text) -> Bool {
  round = after.round else return false
  is_each_told(before.outboxes, after.outboxes, viewer => draw(round.game.view(viewer), viewer))
}

spec fn each_sees_own_opening(before: Circle, after: Circle) -> Bool {
  each_sees_own_view(before, after, (view, viewer) => screen.opening(view, viewer, after.afternoon))
}

spec fn each_sees_own_frame(before: Circle, after: Circle) -> Bool {
  each_sees_own_view(before, after, (view, viewer) => screen.frame(view, viewer))
}
