// The state that all connections share: a circle of friends for each meeting place. A change runs
// on a draft, so if it fails or panics, the park stays as it was.
import shared_state { SharedState, Table, Tx, Visitor }
import tasks
import ./deal { Luck }
import ./outbox { Outbox }
import ./place { Caller, Farewell, NoSeat, Place }
import ./token { Token }

const circle_changed = tasks.Notify.new()

pub shared port Shared = SharedState<Park>

// A place is removed with its last connection, and so is a farewell, so nothing here piles up.
pub type Park {
  places: Table<Text, Place> = Table(),
  place_names: Table<Token, Text> = Table(),  // where each token's seat is kept
  farewells: Table<Caller, Text> = Table(),
  caller_count: Size = 0,
}

fn Park.visit_tables(edit self, edit visitor: Visitor) {
  @places.visit(edit visitor)
  @place_names.visit(edit visitor)
  @farewells.visit(edit visitor)
}

pub fn new() -> SharedState<Park> { shared_state.new(Park {}, Park.visit_tables) }

// A connection owns its Seat, so the place hears of it however the connection ends.
pub unique type Seat { name: Text, caller: Caller } cleanup hang_up(name, caller)

pub fn join(name: Str) -> Seat {
  luck = Luck.new(fresh_seed(), fresh_seed())
  caller = shared_state.change(Shared, (park, tx) => {
    var fresh = token.new()
    while park.place_names.has(fresh) { fresh = token.new() }
    newcomer = park.next_caller()
    park.places.get_or_insert(name, Place.new(luck)).join(newcomer, fresh)
    park.place_names.put(fresh, name)
    tx.wake_all(circle_changed.derive_from_text(name))
    newcomer
  })

  Seat { name, caller }
}

pub fn rejoin(token: Token) -> Seat {
  (name, caller) = shared_state.change(Shared, (park, tx) => {
    kept_at = copy (park.place_names.get(token) else fail NoSeat {})
    newcomer = park.next_caller()
    park.act(edit tx, kept_at, place => place.rejoin(newcomer, token))
    (kept_at, newcomer)
  })

  Seat { name, caller }
}

fn fresh_seed() -> u64 { Random.bytes(8).load_le64(0) }

fn Park.next_caller(edit self) -> Caller {
  @caller_count += 1
  Caller(@caller_count)
}

// Acts at a place if it's still there, and wakes its connections to send what came of it.
fn Park.act<E>(edit self, edit tx: Tx, name: Str, action: fn(edit Place) -> Farewell? fails E) {
  edit place = @places.get_to_edit(name) else return
  tx.wake_all(circle_changed.derive_from_text(name))
  tokens = place.tokens()
  if action(edit place) is some(farewell) { @farewells.put(farewell.caller, farewell.text) }

  kept = place.tokens()
  for each in tokens {
    if not kept.has(each) { @place_names.remove(each) }
  }

  if kept.is_empty() { @places.remove(name) }
}

fn hang_up(name: Str, caller: Caller) {
  shared_state.change(Shared, (park, tx) => {
    park.farewells.remove(caller)
    park.act(edit tx, name, place => {
      place.hang_up(caller, Clock.monotonic())
      none
    })
  })
}

// Cuts off each player whose turn runs out, until it's canceled. A connection can't time its own
// turn, since it may be stuck sending to a client that doesn't read.
pub fn keep_time(limit: Duration) {
  loop {
    now = Clock.monotonic()

    // A turn that begins after this won't run out any sooner, so nothing has to wake this task.
    (late, next_deadline) = shared_state.read(Shared, park => park.deadlines(limit, now))
    for name in late {
      tasks.isolated(() => doze_if_late(name, limit)) catch why {
        Log.line("a turn couldn't be ended: {why}")
      }
    }

    if tasks.sleep(next_deadline - Clock.monotonic()) is not :woke { return }
  }
}

// Returns the places whose turn has run out, and the soonest that another can.
fn Park.deadlines(self, limit: Duration, now: MonotonicTime) -> (List<Text>, MonotonicTime) {
  var late = List<Text>(), soonest = now + limit
  @places.each((name, place) => {
    deadline = place.deadline(limit) else return
    if deadline <= now { late.push(name) } else { soonest = min(soonest, deadline) }
  })

  (late, soonest)
}

fn doze_if_late(name: Str, limit: Duration) {
  shared_state.change(
    Shared,
    (park, tx) => park.act(edit tx, name, place => place.doze_if_late(limit, Clock.monotonic())),
  )
}

pub fn Seat.say(self, line: [u8]) {
  shared_state.change(
    Shared,
    (park, tx) => park.act(edit tx, @name, place => place.hear(@caller, line, Clock.monotonic())),
  )
}

pub fn Seat.changed(self) -> tasks.Notify { circle_changed.derive_from_text(@name) }

pub fn Seat.has_output(self) -> Bool {
  shared_state.read(
    Shared,
    park => park.farewells.has(@caller) or park.places.at(@name).has_output(@caller),
  )
}

pub fn Seat.take_outbox(self) -> Outbox {
  shared_state.change(Shared, (park, _) => {
    if park.farewells.get(@caller) is some(text) { return Outbox { text, is_last: true } }
    park.places.at_to_edit(@name).take_outbox(@caller)
  })
}
