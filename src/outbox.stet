// What each player has yet to be sent. Nothing here waits, so a slow reader holds up nobody.
import ./player { Player }
import ./screen

pub const max_outbox_size = 64 << 10  // A player who falls further behind is disconnected.

// If `is_last` is set, the player's connection ends once the text has been sent.
pub data Outbox { text: Text = "", is_last: Bool = false }

pub fn Outbox.add(edit self, text: Str) {
  if @is_last { return }
  @is_last = @text.size + text.size > max_outbox_size
  @text.add(if @is_last { screen.too_far_behind } else { text })
}

// There's one for each player who's connected.
pub type Outboxes { by_player: Map<Player, Outbox> = Map() }

pub fn Outboxes.new() -> Outboxes { Outboxes {} }

// These are in the order that they came.
pub fn Outboxes.players(self) -> List<Player> { @by_player.keys() }

pub fn Outboxes.has(self, player: Player) -> Bool { @by_player.has(player) }

// This drops anything that was waiting for the player.
pub fn Outboxes.open(edit self, player: Player, take text: Text) {
  @by_player[player] = Outbox { text }
}

pub fn Outboxes.close(edit self, player: Player) { @by_player.retain((each, _) => each != player) }

pub fn Outboxes.has_output(self, player: Player) -> Bool { @by_player[player].text != "" }

pub fn Outboxes.take_outbox(edit self, player: Player) -> Outbox {
  outbox = replace(edit @by_player[player], Outbox {})
  @by_player[player].is_last = outbox.is_last
  outbox
}

pub fn Outboxes.tell(edit self, player: Player, text: Str) {
  claim @players() == (old self).players()
  claim is_told(old self, self, player, text) and is_unheard_by_partners(old self, self, player)

  @by_player[player].add(text)
}

pub fn Outboxes.tell_everyone(edit self, text: Str) {
  claim @players() == (old self).players()
  claim is_each_told(old self, self, _ => text)

  for _, edit outbox in @by_player { outbox.add(text) }
}

pub fn Outboxes.tell_each(edit self, text_for: fn(Player) -> Text) {
  claim @players() == (old self).players()
  claim is_each_told(old self, self, text_for)

  players = @players()
  for at, player in players {
    invariant @players() == players
    invariant every each, _ in old @by_player {
      if players[..at].has(each) {
        is_told(old self, self, each, text_for(each))
      } else {
        @by_player.get(each) == (old @by_player).get(each)
      }
    }

    @tell(player, text_for(player))
  }
}

// Whether a player was sent just `text`, unless they've fallen too far behind.
pub spec fn is_told(before: Outboxes, after: Outboxes, player: Player, text: [u8]) -> Bool {
  was = before.by_player.get(player) else return false
  now = after.by_player.get(player) else return false
  if was.is_last {
    now == was
  } else if was.text.size + text.size > max_outbox_size {
    now.is_last and now.text == was.text + "You fell too far behind.\n"
  } else {
    not now.is_last and now.text.bytes == was.text.bytes + text
  }
}

pub spec fn is_each_told(before: Outboxes, after: Outboxes, text_for: fn(Player) -> Text) -> Bool {
  every player, _ in before.by_player { is_told(before, after, player, text_for(player)) }
}

pub spec fn is_unheard_by_partners(before: Outboxes, after: Outboxes, player: Player) -> Bool {
  every partner: Player {
    partner == player or after.by_player.get(partner) == before.by_player.get(partner)
  }
}

// Whether these two texts are all that's waiting for a player, if they fit.
pub spec fn holds_just(outboxes: Outboxes, player: Player, first: [u8], second: [u8]) -> Bool {
  outbox = outboxes.by_player.get(player) else return false
  first.size + second.size > max_outbox_size or outbox.text.bytes == first + second
}
