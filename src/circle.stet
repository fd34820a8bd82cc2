// The friends who have met at one place, and what each of them has yet to be sent.
import ./player { Player }

const max_outbox_size = 64 << 10  // A player who falls further behind than this is disconnected.

// If `is_last` is set, the player's connection ends once the text has been sent.
pub data Outbox { text: Text = "", is_last: Bool = false }

pub type Circle { outboxes: Map<Player, Outbox> = Map() }

pub type JoinRefusal = full

pub fn Circle.new() -> Circle { Circle {} }

pub fn Circle.is_empty(self) -> Bool { @outboxes.is_empty() }

pub fn Circle.join(edit self) -> Player {
  player = Player.all.first_where(each => not @outboxes.has(each)) else fail JoinRefusal.full
  @tell_everyone("{player.title} arrives with a brush.\n")
  @outboxes[player] = Outbox { text: "You are {player.title}.\n" }
  @tell_everyone(@roll_call())
  player
}

pub fn Circle.leave(edit self, player: Player) {
  @outboxes.retain((each, _) => each != player)
  @tell_everyone("{player.title} goes home.\n")
  @tell_everyone(@roll_call())
}

fn Circle.roll_call(self) -> Text {
  "Here: {@outboxes.keys().map(player => player.title).join(", ")}.\n"
}

pub fn Circle.has_output(self, player: Player) -> Bool { @outboxes[player].text != "" }

pub fn Circle.take_outbox(edit self, player: Player) -> Outbox {
  outbox = replace(edit @outboxes[player], Outbox {})
  @outboxes[player].is_last = outbox.is_last
  outbox
}

pub fn Circle.tell(edit self, player: Player, text: Str) {
  edit outbox = @outboxes[player]
  if outbox.is_last { return }
  outbox.is_last = outbox.text.size + text.size > max_outbox_size
  outbox.text.add(if outbox.is_last { "You fell too far behind.\n" } else { text })
}

fn Circle.tell_everyone(edit self, text: Str) {
  for player in @outboxes.keys() { @tell(player, text) }
}
