// Checks who has which seat, and who has the brush until when, against a plain model of the rules.
import ./examples { luck_from }

const limit = 5s

// Each join makes a Guest, whose token is their position in `guests`.
data Guest { title: Text, caller: Caller?, has_seat: Bool = true }

type Usher {
  place: Place,
  guests: List<Guest> = [],
  order: List<Size> = [],  // the guests as announced at noon, or empty between verses
  holder: Size = 0,        // a position in `order`
  since: MonotonicTime = MonotonicTime.distant_past(),
  now: MonotonicTime = MonotonicTime.distant_past(),
  caller_count: Int = 0,
}

fn Usher.new_caller(edit self) -> Caller {
  @caller_count += 1
  Caller(@caller_count)
}

fn Usher.guest_on(self, caller: Caller) -> Size? {
  @guests.find_where(guest => guest.caller == some(caller))
}

fn Usher.reply_to(edit self, caller: Caller, line: Str) -> Text {
  expect @place.hear(caller, line, @now) is none
  @place.take_outbox(caller).text
}

fn Usher.join(edit self) {
  caller = @new_caller()
  has_room = @order.is_empty() and @guests.count(guest => guest.has_seat) < 4
  @place.join(caller, "{@guests.size}") catch _ {
    expect not has_room
    return
  }

  title = @place.take_outbox(caller).text.trim_prefix("You are ").cut('.').0
  expect has_room and not @guests.any(guest => guest.has_seat and guest.title == title)
  @guests.push(Guest { title, caller })
}

fn Usher.rejoin(edit self, guest: Size) {
  caller = @new_caller()
  is_kept = @guests.get(guest)?.has_seat else false
  farewell = @place.rejoin(caller, "{guest}") catch _ {
    expect not is_kept
    return
  }

  expect is_kept and farewell?.caller == @guests[guest].caller
  expect @place.take_outbox(caller).text.starts_with("You are {@guests[guest].title}.\n")
  @guests[guest].caller = caller
}

fn Usher.start(edit self, caller: Caller) {
  announced = @reply_to(caller, "start").cut_text("Turns go ").1 else return
  @order = announced.cut('.').0.split_text(", ").map(title => {
    @guests.find_where(guest => guest.has_seat and guest.title == title) else panic("who's {title}")
  })

  @holder = 0
  @since = @now
}

fn Usher.move(edit self, line: Str) {
  guest = @order.get(@holder) else return
  caller = @guests[guest].caller else panic("the holder is away")
  reply = @reply_to(caller, line)
  if reply.contains("She reads") { @end_verse() } else if reply.contains("12:") { @pass_brush() }
}

fn Usher.disconnect(edit self, guest: Size, is_quit: Bool) {
  @guests[guest].caller = none
  if is_quit or @order.is_empty() { @guests[guest].has_seat = false }
  if @guests.all(each => each.caller is none) { @end_verse() }
  if @order.get(@holder) == some(guest) { @pass_brush() }
}

fn Usher.pass_brush(edit self) {
  @since = @now
  loop {
    @holder = (@holder + 1) % @order.size
    if @guests[@order[@holder]].caller is not none { return }
  }
}

fn Usher.end_verse(edit self) {
  @order = []
  for edit guest in @guests { guest.has_seat = guest.caller is not none }
}

fn Usher.let_time_pass(edit self, time: Duration) {
  @now = @now + time
  farewell = @place.doze_if_late(limit, @now)
  if @order.get(@holder) is some(guest) and @now - @since >= limit {
    expect farewell?.caller == @guests[guest].caller
    @disconnect(guest, is_quit: false)
  } else {
    expect farewell is none
  }
}

fn Usher.check(edit self) {
  expect @place.tokens().size == @guests.count(guest => guest.has_seat)
  for i, guest in @guests { expect @place.tokens().has("{i}") == guest.has_seat }
  expect @place.deadline(limit) == if @order.is_empty() { none } else { some(@since + limit) }
  for i, guest in copy @guests {
    caller = guest.caller else continue
    _ = @place.take_outbox(caller)
    expect @reply_to(caller, "look").contains("Your turn") == (@order.get(@holder) == some(i))
  }
}

// These count back from the latest guest or caller, so they're often ones who have gone.
type Recent = Int where 0 <= it <= 5
type Seconds = Int where 0 <= it <= 6

type Step =
  | join
  | rejoin(Recent)
  | start(Recent)
  | wait
  | overspend
  | wait_for_her
  | quit(Recent)
  | hang_up(Recent)
  | idle(Seconds)

test "the seats, the brush and the time follow the rules, whoever comes and goes" (
  seed: Int,
  steps: List<Step>,
) {
  var usher = Usher { place: Place.new(luck_from(seed)) }
  opening: List<Step> = [:join, :join, :join, :start(0)]
  for step in opening + steps {
    match step {
      :join => usher.join()
      :rejoin(back) => usher.rejoin((usher.guests.size - back).abs())
      :start(back) => {
        caller = Caller(usher.caller_count - back)
        if usher.guest_on(caller) is not none { usher.start(caller) }
      }
      :wait => usher.move("wait")
      :overspend => usher.move("brush 999")
      :wait_for_her => while not usher.order.is_empty() { usher.move("wait") }
      :quit(back) => {
        caller = Caller(usher.caller_count - back)
        farewell = usher.place.hear(caller, "quit", usher.now)
        expect (farewell is none) == (usher.guest_on(caller) is none)
        if usher.guest_on(caller) is some(guest) { usher.disconnect(guest, is_quit: true) }
      }
      :hang_up(back) => {
        caller = Caller(usher.caller_count - back)
        usher.place.hang_up(caller, usher.now)
        if usher.guest_on(caller) is some(guest) { usher.disconnect(guest, is_quit: false) }
      }
      :idle(seconds) => usher.let_time_pass(Duration.from_seconds(seconds))
    }

    usher.check()

    // The park replaces a place that has emptied.
    if usher.place.tokens().is_empty() { usher.place = Place.new(luck_from(seed)) }
  }
}
