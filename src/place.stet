// A meeting place: its circle, the token that each seat is kept for, the connection that's in each,
// and how long the turn has lasted. A connection can lose its seat at any time, so whatever it does
// starts by finding its seat.
import ./circle { Circle, Turn, is_shown_own_view, is_undisturbed }
import ./deal { Luck }
import ./outbox { Outbox }
import ./player { Departure, Player }
import ./screen
import ./token { Token }

// Each connection that takes a seat is given a number of its own.
pub type Caller = distinct Int

// `caller` is none while the player is away.
data KeptSeat { token: Token, caller: Caller? }

// The last text for a connection that has lost its seat.
pub data Farewell { caller: Caller, text: Text }

pub data NoSeat {}

pub type Place {
  circle: Circle,
  seats: Map<Player, KeptSeat> = Map(),
  turn_began: MonotonicTime = MonotonicTime.distant_past(),
}

pub fn Place.new(take luck: Luck) -> Place { Place { circle: Circle.new(luck) } }

// This is empty once nobody is connected.
pub fn Place.tokens(self) -> List<Token> { @seats.map((_, seat) => seat.token) }

fn Place.player_of(self, caller: Caller) -> Player? {
  for player, seat in @seats {
    if seat.caller == some(caller) { return player }
  }

  none
}

fn Place.player_with(self, token: Token) -> Player? {
  for player, seat in @seats {
    if seat.token == token { return player }
  }

  none
}

pub fn Place.join(edit self, caller: Caller, token: Token) {
  player = @circle.join(token)
  @seats[player] = KeptSeat { token, caller }
}

pub fn Place.rejoin(edit self, caller: Caller, token: Token) -> Farewell? {
  // A token is accepted exactly if a seat is kept for it, and a wrong one changes nothing.
  claim succeeds == any _, seat in old @seats { seat.token == token }
  claim if fails { identical(self, old self) }

  // It gets that seat and no other, and is shown just that player's view.
  claim if succeeds {
    any player, seat in old @seats {
      seat.token == token
        and @seats.get(player) == some(KeptSeat { token, caller })
        and is_shown_own_view(@circle, player)
        and every other: Player {
          other == player or @seats.get(other) == (old @seats).get(other)
        }
    }
  }

  // The verse, the brush and the turn's time stay as they were.
  claim is_undisturbed(old @circle, @circle) and @circle.turn() == (old @circle).turn()
  claim @turn_began == old @turn_began

  player = @player_with(token) else fail NoSeat {}
  farewell = @unplug(player, screen.taken_over)
  @seats[player].caller = caller
  @circle.come_back(player)
  farewell
}

pub fn Place.hear(edit self, caller: Caller, line: [u8], now: MonotonicTime) -> Farewell? {
  claim if not (old self).is_seated(caller) { identical(self, old self) }
  claim seats_nobody(old self, self) and keeps_time(old self, self, now)

  player = try @player_of(caller)
  turn = @circle.turn()
  if @circle.hear(player, line) is :quits {
    return @send_away(player, :goes_home, screen.going_home, now)
  }

  @settle(turn, now)
  none
}

// The caller's connection has ended.
pub fn Place.hang_up(edit self, caller: Caller, now: MonotonicTime) {
  claim if not (old self).is_seated(caller) { identical(self, old self) }
  claim seats_nobody(old self, self) and keeps_time(old self, self, now)

  // The verse stands as it did, and only the one who hung up can lose the brush.
  claim is_undisturbed(old @circle, @circle)
  claim if (old @circle).turn() is some(turn) {
    @circle.turn() == some(turn) or (old @seats).get(turn.player)?.caller == some(caller)
  }

  player = @player_of(caller) else return
  _ = @send_away(player, if @circle.is_playing() { :cut_off } else { :goes_home }, "", now)
}

// When the turn runs out. This is none between verses.
pub fn Place.deadline(self, limit: Duration) -> MonotonicTime? {
  if @circle.turn() is none { none } else { @turn_began + limit }
}

pub fn Place.doze_if_late(edit self, limit: Duration, now: MonotonicTime) -> Farewell? {
  // Whoever has had the brush for the limit loses it, and until then nothing happens.
  claim if (old @circle).turn() is some(turn) and now - old @turn_began >= limit {
    @circle.turn()?.player != some(turn.player)
  } else {
    identical(self, old self)
  }

  claim seats_nobody(old self, self) and keeps_time(old self, self, now)
  claim is_undisturbed(old @circle, @circle)

  turn = try @circle.turn()
  if now - @turn_began < limit { return none }
  @send_away(turn.player, :cut_off, screen.doze, now)
}

fn Place.send_away(
  edit self,
  player: Player,
  how: Departure,
  last_words: Str,
  now: MonotonicTime,
) -> Farewell? {
  turn = @circle.turn()
  farewell = @unplug(player, last_words)
  @circle.leave(player, how)
  if how is :goes_home { @seats.retain((each, _) => each != player) }
  @settle(turn, now)
  farewell
}

// Takes the connection out of a seat, if it has one, along with what it has yet to be sent.
fn Place.unplug(edit self, player: Player, last_words: Str) -> Farewell? {
  caller = try @seats[player].caller.take()
  var outbox = @circle.take_outbox(player)
  outbox.add(last_words)
  Farewell { caller, text: outbox.text }
}

// Starts the time afresh for a new turn. With no turn to take, the verse is over or has nobody left
// to play it, so the empty seats are given up.
fn Place.settle(edit self, turn_before: Turn?, now: MonotonicTime) {
  turn = @circle.turn()
  if turn != turn_before { @turn_began = now }
  if turn is none { @seats.retain((_, seat) => seat.caller is not none) }
}

pub fn Place.has_output(self, caller: Caller) -> Bool {
  @circle.has_output(@player_of(caller) else panic("the caller has no seat"))
}

pub fn Place.take_outbox(edit self, caller: Caller) -> Outbox {
  @circle.take_outbox(@player_of(caller) else panic("the caller has no seat"))
}

spec fn Place.is_seated(self, caller: Caller) -> Bool {
  any _, seat in @seats { seat.caller == some(caller) }
}

// Whether each seat that's left has its old token, and its old connection or none.
spec fn seats_nobody(before: Place, after: Place) -> Bool {
  every player, seat in after.seats {
    before.seats.get(player) is some(was)
      and seat.token == was.token
      and (seat.caller is none or seat.caller == was.caller)
  }
}

// Whether the time started afresh if the brush changed hands or a minute passed, and only then.
spec fn keeps_time(before: Place, after: Place, now: MonotonicTime) -> Bool {
  after.turn_began
    == if after.circle.turn() == before.circle.turn() { before.turn_began } else { now }
}
