// What's said as people come and go: the rules, getting a seat, the news of others, and goodbyes.
part of screen

pub const help = """

  Brush a verse in water, a word to a stone, so that every letter is wet when an
  old friend walks past. Each of you knows how hot a few stones are, and one of
  you knows when she will come. You share one bucket, and it is never refilled.

  A turn takes a minute. Each minute, a cool stone loses 1 drop, a warm one 2 and
  a hot one 4. When she comes, a word must still have a drop for each letter.
  So PLUM, on a warm stone, 3 minutes before she comes, needs 4 + 2 x 3 = 10.

    PLUM soaked    plum just wet    p.u. too dry    //// hidden by a shadow

  On your turn:
    brush 10        brush the next word with 10 drops
    brush plum 5    go over a word again (or name its stone: brush 3 5)
    write 1 IS HOT  write on a spare stone, for a drop a letter. It loses 3
                    letters a minute, and the first 3 before anyone can read it
    wait            let the minute pass
  To have the sum done for you, for free and in anyone's turn:
    need            the drops that the next word needs now (or: need plum)
    need 3 hot      the same for stone 3, if it were hot
    need 3 12:20    or if she came at 12:20 (or both: need 3 hot 12:20). You
                    have to guess any heat or time that only a partner knows
  At any time: look, help, quit. Between verses: start, start afternoon.

  Once she has passed, a reckoning tells everyone each stone's secret, and how
  many drops its word had and needed. Between verses, look shows the last ending.
  An afternoon is a run of five stages, each with less water to spare. A win
  scores the drops left and moves up a stage, and a loss is a miss. Type start
  for each next verse. The fifth win or the third miss ends it.

  If your connection drops during a verse, connect again, and type rejoin and the
  token that you were given when you joined.
  Each turn has a time limit, of five minutes unless your host chose another.
  If it runs out, you doze and are disconnected, and can rejoin in the same way.
  You lose your seat if you quit, if your connection ends between verses, if you
  are away when she passes, or if nobody is left connected, as when you all doze.
  When nobody is left connected, the verse and the afternoon are lost too.


  """

pub const how_to_join =
  "Type join to meet at the gate, or agree on a place with friends: join willow.\n"

pub const visitor_help = "{help}{how_to_join}"
pub const welcome = "BEFORE THE FIRST WORD DRIES\n{visitor_help}"

pub fn join_refusal(reason: JoinRefusal) -> Text {
  why = match reason {
    :full => "Four are there already."
    :playing => "They're in the middle of a verse there."
  }

  "{why} Try another place, as in: join pond.\n"
    + "If one of those seats is yours, type rejoin and your token.\n"
}

pub const no_seat =
  "No seat is kept for that token. Join your friends' place, as in: join willow.\n"

pub const already_joined = "You've joined already.\n"

pub fn greeting(player: Player) -> Text { "You are {player.title}.\n" }

pub fn token_offer(token: Token) -> Text {
  "If you're cut off, connect again and type: rejoin {token}\n"
}

pub fn roll_call(players: [Player]) -> Text {
  names = players.map(player => player.title).join(", ")
  next = if players.size < 2 { "Waiting for a friend." } else { "Type start when you're ready." }
  "Here: {names}. {next}\n"
}

pub fn news_of_arrival(player: Player) -> Text { "{player.title} arrives with a brush.\n" }

pub fn news_of_departure(player: Player, how: Departure) -> Text {
  match how {
    :goes_home => "{player.title} goes home.\n"
    :cut_off => "{player.title} is cut off.\n"
  }
}

pub fn news_of_return(player: Player) -> Text { "{player.title} is back.\n" }

// Each of these is the last that a connection is sent.
pub const going_home = "You shake out your brush and go home.\n"
pub const doze = "You doze off on a bench.\n"
pub const taken_over = "You've come back on another line.\n"
pub const too_far_behind = "You fell too far behind.\n"
pub const line_too_long = "That line is too long. Goodbye.\n"
pub const park_full = "The park is full. Come back later.\n"
pub const park_closing = "The park is closing.\n"
