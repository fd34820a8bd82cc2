// The state that all connections share: a circle of friends for each meeting place. A change runs
// on a draft, so if it fails or panics, the park stays as it was.
import shared_state { SharedState, Table, Visitor }
import tasks
import ./circle { Circle, Outbox }
import ./deal { Luck }
import ./player { Player }

const circle_changed = tasks.Notify.new()

pub shared port Shared = SharedState<Park>

// A circle is removed with its last player, so there are never more circles than connections.
pub type Park { circles: Table<Text, Circle> = Table() }

fn Park.visit_tables(edit self, edit visitor: Visitor) { @circles.visit(edit visitor) }

pub fn new() -> SharedState<Park> { shared_state.new(Park {}, Park.visit_tables) }

// A connection owns its Seat, so the player leaves however the connection ends.
pub unique type Seat { place: Text, player: Player } cleanup leave(place, player)

pub fn join(place: Str) -> Seat {
  luck = Luck.new(fresh_seed(), fresh_seed())
  player = shared_state.change(Shared, (park, tx) => {
    tx.wake_all(circle_changed.derive_from_text(place))
    park.circles.get_or_insert(place, Circle.new(luck)).join()
  })

  Seat { place, player }
}

fn fresh_seed() -> u64 { Random.bytes(8).load_le64(0) }

fn leave(place: Str, player: Player) {
  shared_state.change(Shared, (park, tx) => {
    tx.wake_all(circle_changed.derive_from_text(place))
    park.circles.at_to_edit(place).leave(player)
    if park.circles.at(place).is_empty() { park.circles.remove(place) }
  })
}

// Acts as this seat's player, and wakes the circle's connections to send what came of it.
pub fn Seat.act(self, action: pure fn(edit Circle, Player)) {
  shared_state.change(Shared, (park, tx) => {
    tx.wake_all(@changed())
    action(edit park.circles.at_to_edit(@place), @player)
  })
}

pub fn Seat.changed(self) -> tasks.Notify { circle_changed.derive_from_text(@place) }

pub fn Seat.has_output(self) -> Bool {
  shared_state.read(Shared, park => park.circles.at(@place).has_output(@player))
}

pub fn Seat.take_outbox(self) -> Outbox {
  shared_state.change(Shared, (park, _) => park.circles.at_to_edit(@place).take_outbox(@player))
}
