// Checks who has which seat, who has the brush until when, how an afternoon stands and which ending
// is shown, against a plain model of the rules.
import /test/reading { drops_at, drops_to_spare, pool_secrets, turns_in, verse_in }
import ./examples { luck_from }

const limit = 5s

// Each join makes a Guest, whose token is their position in `guests`.
data Guest { title: Text, caller: Caller?, has_seat: Bool = true }

// `wins` has the drops that were left in each.
data Scorecard { wins: List<Int> = [], misses: Int = 0, verses: Set<Text> = Set() }

type Usher {
  place: Place,
  guests: List<Guest> = [],
  order: List<Size> = [],  // the guests as announced at noon, or empty between verses
  holder: Size = 0,        // a position in `order`
  since: MonotonicTime = MonotonicTime.distant_past(),
  now: MonotonicTime = MonotonicTime.distant_past(),
  caller_count: Int = 0,
  afternoon: Scorecard? = none,
  ending: Text = "",               // as the last mover was sent it, up to who's there
  perfect_lines: List<Text> = [],  // one for each minute that's left, or all waits after a slip
}

fn Usher.new_caller(edit self) -> Caller {
  @caller_count += 1
  Caller(@caller_count)
}

fn Usher.guest_on(self, caller: Caller) -> Size? {
  @guests.find_where(guest => guest.caller == some(caller))
}

fn Usher.reply_to(edit self, caller: Caller, line: Str) -> Text {
  expect @place.hear(caller, line, @now) is none
  @place.take_outbox(caller).text
}

fn Usher.join(edit self) {
  caller = @new_caller()
  has_room = @order.is_empty() and @guests.count(guest => guest.has_seat) < 4
  @place.join(caller, "{@guests.size}") catch _ {
    expect not has_room
    return
  }

  welcome = @place.take_outbox(caller).text
  @check_standing(welcome)
  expect not welcome.contains("SHE IS HERE")
  title = welcome.trim_prefix("You are ").cut('.').0
  expect has_room and not @guests.any(guest => guest.has_seat and guest.title == title)
  @guests.push(Guest { title, caller })
}

fn Usher.rejoin(edit self, guest: Size) {
  caller = @new_caller()
  is_kept = @guests.get(guest)?.has_seat else false
  farewell = @place.rejoin(caller, "{guest}") catch _ {
    expect not is_kept
    return
  }

  expect is_kept and farewell?.caller == @guests[guest].caller
  welcome = @place.take_outbox(caller).text
  expect welcome.starts_with("You are {@guests[guest].title}.\n")
  @check_standing(welcome)
  @check_ending(welcome.trim_prefix("You are {@guests[guest].title}.\n"))
  @guests[guest].caller = caller
}

fn Usher.start(edit self, caller: Caller, begins_afternoon: Bool) {
  reply = @reply_to(caller, if begins_afternoon { "start afternoon" } else { "start" })
  is_under_way = @order.is_empty() and begins_afternoon and @afternoon is not none
  expect reply.contains("under way") == is_under_way
  expect reply.contains("Turns go ")
    == (@order.is_empty() and not is_under_way and @guests.count(guest => guest.has_seat) >= 2)

  if not reply.contains("Turns go ") { return }
  @order = turns_in(reply).map(title => {
    @guests.find_where(guest => guest.has_seat and guest.title == title) else panic("who's {title}")
  })

  @ending = ""
  @holder = 0
  @since = @now
  if begins_afternoon { @afternoon = Scorecard {} }
  @check_standing(reply)
  if edit @afternoon is some(card) { expect card.verses.add(verse_in(reply).join(" ")) }

  allowance = if @afternoon is some(card) { 10 - 2 * card.wins.size } else { 6 }
  spare = drops_at("12:00", reply) - @plan_perfect_play()
  expect 0 <= spare - allowance * (@order.size + 1) <= 9
}

// Pools the secrets at noon, and returns how many drops perfect play takes.
fn Usher.plan_perfect_play(edit self) -> Int {
  var screens = List<Text>()
  for caller in @guests.filter_map(guest => guest.caller) {
    _ = @place.take_outbox(caller)
    screens.push(@reply_to(caller, "look"))
  }

  secrets = pool_secrets(screens)
  needs = List.filled_by(secrets.stones.size, i => {
    stone = secrets.stones[i]
    rate = if stone.heat == "hot" { 4 } else if stone.heat == "warm" { 2 } else { 1 }
    stone.word.size + rate * (secrets.stones.size - i)
  })

  @perfect_lines =
    List.filled(secrets.arrival - needs.size, Text("wait")) + needs.map(drops => "brush {drops}")
  needs.sum()
}

fn Usher.check_standing(self, screen: Str) {
  shown = screen.lines().filter(line => line.starts_with("Afternoon")).join("\n")
  expect shown
    == if @afternoon is some(card) {
      "Afternoon: stage {card.wins.size + 1} of 5, misses {card.misses} of 3, score {card.wins.sum()}."
    } else {
      ""
    }
}

// Between verses, whoever asks to see the place gets its latest ending, and then who's there.
fn Usher.check_ending(self, screen: Str) {
  if @order.is_empty() {
    (shown, names) = screen.cut_text("Here: ")
    expect shown == @ending and names?.count("\n") == some(1)
    for player in Player.all {
      expect names?.contains(player.title)
        == some(@guests.any(guest => guest.has_seat and guest.title == player.title))
    }
  } else {
    expect not screen.contains("SHE IS HERE") and not screen.contains("known to")
  }
}

fn Usher.count_verse(edit self, ending: Str) {
  edit card = @afternoon else return
  if ending.contains("You win.") {
    card.wins.push(drops_to_spare(ending))
  } else {
    card.misses += 1
  }

  is_over = card.wins.size == 5 or card.misses == 3
  expect is_over == ending.contains(
    "The afternoon is over: won {card.wins.size}, missed {card.misses}, score {card.wins.sum()}."
  )
  if is_over { @afternoon = none }
}

// Plays on to the end of the verse, which is dealt first if need be. From noon, `is_perfect` wins
// it.
fn Usher.play_verse(edit self, is_perfect: Bool) {
  caller = @guests.filter_map(guest => guest.caller).first() else return
  @start(caller, begins_afternoon: false)
  while not @order.is_empty() {
    @move(if is_perfect { copy @perfect_lines[0] } else { "wait" })
  }
}

fn Usher.move(edit self, line: Str) {
  guest = @order.get(@holder) else return
  caller = @guests[guest].caller else panic("the holder is away")
  reply = @reply_to(caller, line)
  if reply.contains("She reads") {
    last_minute = reply.split_text("\n12:").last() else panic("no clock")
    @ending = "\n12:{last_minute.cut_text("Here: ").0}"
    @count_verse(reply)
    @check_standing(reply)
    @end_verse()
  } else if reply.contains("12:") {
    @pass_brush()
    if @perfect_lines.remove(0) != line { @perfect_lines = @perfect_lines.map(_ => "wait") }
  }
}

fn Usher.disconnect(edit self, guest: Size, is_quit: Bool) {
  @guests[guest].caller = none
  if is_quit or @order.is_empty() { @guests[guest].has_seat = false }
  if @guests.all(each => each.caller is none) {
    @end_verse()
    @afternoon = none
    @ending = ""
  }

  if @order.get(@holder) == some(guest) { @pass_brush() }
}

fn Usher.pass_brush(edit self) {
  @since = @now
  loop {
    @holder = (@holder + 1) % @order.size
    if @guests[@order[@holder]].caller is not none { return }
  }
}

fn Usher.end_verse(edit self) {
  @order = []
  for edit guest in @guests { guest.has_seat = guest.caller is not none }
}

fn Usher.let_time_pass(edit self, time: Duration) {
  @now = @now + time
  farewell = @place.doze_if_late(limit, @now)
  if @order.get(@holder) is some(guest) and @now - @since >= limit {
    expect farewell?.caller == @guests[guest].caller
    @disconnect(guest, is_quit: false)
  } else {
    expect farewell is none
  }
}

fn Usher.check(edit self) {
  expect @place.tokens().size == @guests.count(guest => guest.has_seat)
  for i, guest in @guests { expect @place.tokens().has("{i}") == guest.has_seat }
  expect @place.deadline(limit) == if @order.is_empty() { none } else { some(@since + limit) }
  for i, guest in copy @guests {
    caller = guest.caller else continue
    _ = @place.take_outbox(caller)
    screen = @reply_to(caller, "look")
    expect screen.contains("Your turn") == (@order.get(@holder) == some(i))
    @check_ending(screen)
    if @order.is_empty() {
      @check_standing(screen)
    } else {
      expect not screen.contains("Afternoon")
    }
  }
}

// These count back from the latest guest or caller, so they're often ones who have gone.
type Recent = Int where 0 <= it <= 5
type Seconds = Int where 0 <= it <= 6

type Step =
  | join
  | rejoin(Recent)
  | start(Recent, begins_afternoon: Bool)
  | wait
  | overspend
  | ask(Recent)
  | wait_for_her
  | play_verse(is_perfect: Bool)
  | quit(Recent)
  | hang_up(Recent)
  | idle(Seconds)

test "the seats, the brush, the time and the score follow the rules, whoever comes and goes" (
  seed: Int,
  is_afternoon: Bool,
  steps: List<Step>,
) {
  var usher = Usher { place: Place.new(luck_from(seed)) }
  opening: List<Step> = [:join, :join, :join, :start(0, is_afternoon)]
  for step in opening + steps {
    match step {
      :join => usher.join()
      :rejoin(back) => usher.rejoin((usher.guests.size - back).abs())
      :start(back, begins_afternoon) => {
        caller = Caller(usher.caller_count - back)
        if usher.guest_on(caller) is not none { usher.start(caller, begins_afternoon) }
      }
      :wait => usher.move("wait")
      :overspend => usher.move("brush 999")
      :ask(back) => {
        caller = Caller(usher.caller_count - back)
        if usher.guest_on(caller) is not none {
          reply = usher.reply_to(caller, "need 1 hot 12:59")
          expect reply.contains(if usher.order.is_empty() { "no verse yet" } else { " needs " })
        }
      }
      :wait_for_her => while not usher.order.is_empty() { usher.move("wait") }
      :play_verse(is_perfect) => usher.play_verse(is_perfect)
      :quit(back) => {
        caller = Caller(usher.caller_count - back)
        farewell = usher.place.hear(caller, "quit", usher.now)
        expect (farewell is none) == (usher.guest_on(caller) is none)
        if usher.guest_on(caller) is some(guest) { usher.disconnect(guest, is_quit: true) }
      }
      :hang_up(back) => {
        caller = Caller(usher.caller_count - back)
        usher.place.hang_up(caller, usher.now)
        if usher.guest_on(caller) is some(guest) { usher.disconnect(guest, is_quit: false) }
      }
      :idle(seconds) => usher.let_time_pass(Duration.from_seconds(seconds))
    }

    usher.check()

    // The park replaces a place that has emptied.
    if usher.place.tokens().is_empty() { usher.place = Place.new(luck_from(seed)) }
  }
}

test "no verse comes twice in the longest afternoon, even if its company changes" {
  var usher = Usher { place: Place.new(luck_from(each(0..4))) }
  has_visitor = each(false, true)
  for _ in 0..each(2, 3) { usher.join() }
  usher.start(Caller(1), begins_afternoon: true)
  for i, is_won in [true, false, true, true, false, true, each(true, false)] {
    expect usher.afternoon is not none
    usher.play_verse(is_perfect: is_won)
    if has_visitor and i % 2 == 0 {
      usher.join()
    } else if has_visitor {
      usher.place.hang_up(Caller(usher.caller_count), usher.now)
      usher.disconnect(usher.guests.size - 1, is_quit: false)
    }

    usher.check()
  }

  expect usher.afternoon is none
}
