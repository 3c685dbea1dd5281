// Random tests of the park, against a model of who sits where and which stories they're owed.
import random
import shared_state { Tx }
import tasks
import ./command { Action, Move, Name }
import ./dice { Dice }
import ./mail { GuestId, Letter, Refused }
import ./park {
  Park, deserted_since, empty_park, guests_of, key_in, party_at, read_mail, table_name_of,
}
import ./robot

data Seat { table_name: Name, key: Text }

// Guests who come and go at random between two tables, and what they ought to know.
type Crowd {
  park: Park = empty_park(),
  guests: List<GuestId> = [],
  seats: List<Seat> = [],  // every seat that was ever given
  sitting: Map<GuestId, Seat> = Map(),
  playing: Set<Seat> = Set(),  // those that were dealt in, and haven't left or finished
  moved: Set<Seat> = Set(),  // those that have played or passed since their last deal
  finished: Map<Seat, (Text, MonotonicTime)> = Map(),  // each one's last story, and when it ended
}

fn Crowd.new(size: Int) -> Crowd {
  var crowd = Crowd {}
  crowd.guests = List.filled_by(size, _ => crowd.park.admit())
  crowd
}

// As in the server, a change that's refused is dropped. Returns what each guest was sent.
fn Crowd.try_change(
  edit self,
  change: fn(edit Park, edit Tx) fails Refused,
) -> Map<GuestId, Text>? {
  var draft = @park, tx = Tx.for_test()
  change(edit draft, edit tx) catch _ { return none }
  var sent = Map<GuestId, Text>()
  for guest in guests_of(draft) {
    if draft.outbox_of(guest).has_mail() { sent[guest] = read_mail(edit draft, guest) }
  }

  @park = draft
  sent
}

fn Crowd.act(edit self, guest: GuestId, action: Action) -> Map<GuestId, Text>? {
  sent = try @try_change((edit park, edit tx) => park.act(edit tx, guest, action))
  table_name = @sitting[guest].table_name
  if action is :start {
    @playing.extend(@sitting.values().filter(seat => seat.table_name == table_name))
    @moved.retain(seat => seat.table_name != table_name)
  }

  if action is :play(_) | :pass { @moved.add(@sitting[guest]) }

  if sent[guest].cut_text("\nType start to play again.") is (news, some(_)) {
    @note_end(table_name, news[news.find_bytes("Hold tight!") else panic("the story is told")..])
  }

  sent
}

fn Crowd.note_end(edit self, table_name: Name, story: Text) {
  for seat in @playing {
    if seat.table_name == table_name { @finished[seat] = (story, Clock.monotonic()) }
  }

  @playing.retain(seat => seat.table_name != table_name)
}

fn Crowd.join(edit self, guest: GuestId, table_name: Name) -> Map<GuestId, Text>? {
  name: Name = "p{@seats.size}".pad_end(16, '-')  // The longest names make the most news.
  sent = try @try_change((edit park, edit tx) => park.join(edit tx, guest, table_name, name))
  seat = Seat { table_name, key: key_in(sent[guest], table_name) }
  @seats.push(seat)
  @sitting[guest] = seat

  // Any game that was deserted here has gone.
  @playing.retain(held => held.table_name != table_name)
  sent
}

fn Crowd.has_seat(self, seat: Seat) -> Bool { @playing.has(seat) or @sitting.values().has(seat) }

fn Crowd.rejoin(edit self, guest: GuestId, seat: Seat) -> Map<GuestId, Text>? {
  sent =
    try @try_change((edit park, edit tx) => park.rejoin(edit tx, guest, seat.table_name, seat.key))
  if not @has_seat(seat) { return sent }  // It only got a story.
  @sitting.retain((_, held) => held != seat)
  @sitting[guest] = seat
  sent
}

fn Crowd.leave(edit self, guest: GuestId) -> Map<GuestId, Text>? {
  if @sitting.swap_remove(guest) is some(seat) and @playing.swap_remove(seat) {
    // A stand-in may end the game with nobody there to read the story, so ask a copy of the table.
    var party = copy (party_at(@park, seat.table_name) else panic("a game has a table"))
    var mail = List<Letter>()
    party.leave(edit mail, guest, is_for_good: true, Clock.monotonic())
    if party.finished_story() is some(story) { @note_end(seat.table_name, "{story}\n") }
  }

  @try_change((edit park, edit tx) => park.leave(edit tx, guest))
}

fn Crowd.seat_robot(edit self, guest: GuestId) -> Map<GuestId, Text>? {
  @try_change((edit park, edit tx) => park.seat_robot(edit tx, guest))
}

fn Crowd.dismiss(edit self, guest: GuestId, name: Name) -> Map<GuestId, Text>? {
  @try_change((edit park, edit tx) => park.dismiss(edit tx, guest, name))
}

fn Crowd.reconnect(edit self, at: Int) -> Map<GuestId, Text>? {
  guest = replace(edit @guests[at], @park.admit())
  @sitting.swap_remove(guest)
  @try_change((edit park, edit tx) => park.see_out(edit tx, guest))
}

fn Crowd.take_random_step(edit self, edit rng: random.Rng) {
  at = rng.below(@guests.size)
  guest = @guests[at]
  before = @sitting
  sent = match rng.below(21) {
    0..=3 => @join(guest, if rng.below(3) == 0 { "tower" } else { "castle" })
    4..=5 => @rejoin(guest, rng.choice(@seats.last_items(8)) else return)
    6 => @leave(guest)
    7..=8 => @reconnect(at)
    9 => @act(guest, :start)
    10 => @act(guest, :hand)
    11..=12 => @act(guest, :pass)
    13..=14 => @act(guest, :skip)
    15..=16 => @seat_robot(guest)
    17 => @dismiss(guest, robot.names[rng.below(2)])
    18..=19 => @act(guest, :play(Move { card: rng.below(5), position: 0 }))
    else => {
      _ = tasks.sleep(31m)
      return
    }
  }

  // News stays at the sender's table.
  table_name = before.get(guest)?.table_name else @sitting.get(guest)?.table_name
  for hearer, _ in sent else Map() {
    expect hearer == guest
      or (table_name is not none and before.get(hearer)?.table_name == table_name)
  }
}

// Everyone passes or skips when they may, until the games at both tables are over.
fn Crowd.finish_games(edit self) {
  for _ in 0..15 {
    for guest in copy @guests { _ = @act(guest, :pass) else @act(guest, :skip) }
  }
}

// What's checked against the model.

fn Crowd.check_tables(self) {
  for guest in @guests {
    expect table_name_of(@park, guest) == @sitting.get(guest)?.table_name
  }

  // A table that's listed as deserted may be cleared, so it has to be one with nobody at it.
  for table_name in ["castle", "tower"] {
    is_in_use = @sitting.any((_, seat) => seat.table_name == table_name)
    is_there = party_at(@park, table_name) is not none
    expect is_there == (is_in_use or @playing.any(seat => seat.table_name == table_name))
    expect (deserted_since(@park, table_name) is not none) == (is_there and not is_in_use)
  }
}

// Just those who sit at the speaker's table hear it, and they're sent nothing else.
fn Crowd.check_talk(edit self, speaker: GuestId) {
  sent = @try_change((edit park, edit tx) => park.say(edit tx, speaker, "pass"))
  seat = @sitting.get(speaker) else {
    expect sent is none
    return
  }

  name = "p{@seats.find(seat) else panic("a seat's key was given")}".pad_end(16, '-')
  hearers = @guests.filter(guest => @sitting.get(guest)?.table_name == seat.table_name)
  expect sent == Map.of(hearers, guest => (guest, "{name} says: pass\n"))
}

// Could this guest get to the reveal, if nobody else ever typed again?
fn Crowd.can_finish_alone(take self, player: GuestId) -> Bool {
  for _ in 0..15 {
    _ = tasks.sleep(2m)
    sent = @act(player, :pass) else @act(player, :skip) else return false
    if sent[player].contains("The secret endings:") { return true }
  }

  false
}

fn Crowd.kept_story(self, seat: Seat) -> Text? {
  (story, ended) = try @finished.get(seat)
  if Clock.monotonic() - ended < 30m { story } else { none }
}

// Tries a key on a new connection. It has a copy of the crowd, so nothing comes of that.
fn Crowd.check_key(take self, seat: Seat) {
  guest = @park.admit()
  before = @park
  sent = @try_change((edit park, edit tx) => park.rejoin(edit tx, guest, seat.table_name, seat.key))
  if @has_seat(seat) {
    shown = (sent else panic("a seat's key is refused"))[guest].cut_text(" is back.\n").1
    ride = @try_change((edit park, edit tx) => park.act(edit tx, guest, :ride))
    if @playing.has(seat) {
      recap = if @kept_story(seat) is some(story) and not @moved.has(seat) {
        "\nYour last game ended like this:\n\n{story}\nA new game has begun.\n"
      } else {
        ""
      }

      rest = shown?.strip_prefix("{recap}\n{(ride else panic("a game is on"))[guest]}")
      expect rest?.contains("Hold tight!") == false
    } else {
      expect shown == (ride.map(told => "\n{told[guest]}") else "")
    }
  } else if @kept_story(seat) is some(story) {
    last_line = "That game is over. Type join TABLE NAME to play again."
    expect sent == Map.of_pairs([(guest, "{story}\n{last_line}\n")])
    expect not @park.is_seated(guest)
    expect (party_at(@park, seat.table_name) is none) == (party_at(before, seat.table_name) is none)
    expect deserted_since(@park, seat.table_name) == deserted_since(before, seat.table_name)
  } else {
    expect sent is none
  }
}

// Why a newcomer's join would be refused. It has a copy of the crowd, so nothing comes of that.
fn Crowd.join_refusal(take self, table_name: Name) -> Text? {
  var tx = Tx.for_test()
  @park.join(edit tx, @park.admit(), table_name, "New") catch Refused(refused) {
    return refused.why
  }

  none
}

test "guests keep their seats, hear only their own table, and can always finish" (seed: u32) {
  set_time_limit(120s)
  var rng = random.new(seed), crowd = Crowd(7)
  for step in 0..200 {
    crowd.take_random_step(edit rng)
    crowd.check_tables()
    player = crowd.guests[step % 7]
    crowd.check_talk(player)
    if step % 20 == 0 and crowd.act(player, :hand) is not none {
      expect crowd.can_finish_alone(player)
    }
  }
}

test "a key gets its seat if it has one, and just the story that it's owed" (seed: u32) {
  var rng = random.new(seed), crowd = Crowd(7)
  with Random = Dice { rng: random.stream(seed, 1) } {
    for _ in 0..20 {
      for _ in 0..6 { crowd.take_random_step(edit rng) }
      match rng.below(3) {
        0 => crowd.finish_games()
        else => for guest in copy crowd.guests { _ = crowd.act(guest, :start) }
      }

      _ = tasks.sleep(5m)
      for seat in crowd.seats {
        for typed in ["castle", "tower"] { crowd.check_key(Seat { ..seat, table_name: typed }) }
      }
    }
  }
}

test "whoever is kept from a table that nobody is at is told how long to wait" (seed: u32) {
  var rng = random.new(seed), crowd = Crowd(4)
  for _ in 0..100 {
    crowd.take_random_step(edit rng)
    if not crowd.sitting.is_empty() and rng.below(4) == 0 {
      for guest in copy crowd.guests { _ = crowd.seat_robot(guest) }
      for guest in copy crowd.guests { _ = crowd.act(guest, :start) }
    }

    _ = tasks.sleep(30s * rng.below(3))
    why = crowd.join_refusal("castle") else continue
    if crowd.sitting.any((_, seat) => seat.table_name == "castle") {
      expect not why.contains("cut off")
    } else if rng.below(2) == 0 {
      advice = why.cut_text("Type rejoin TABLE KEY, choose another table, or try again in ").1
      minutes = advice?.cut(' ').0.to_int() else 0
      expect 1 <= minutes <= 30
      _ = tasks.sleep(1m * (minutes - 1))
      expect crowd.join_refusal("castle")?.ends_with("try again in 1 minute.") == true
      _ = tasks.sleep(1m)
      expect crowd.join_refusal("castle") is none
    }
  }
}

// Guest 0 only listens. Whichever kinds of step the other five like, they take 3,000 of them.
test "apart from talk, nothing that others do in a minute fills half of a guest's outbox" (
  seed: u32,
) {
  var rng = random.new(seed), crowd = Crowd(6)
  for guest in 0..3 { _ = crowd.join(guest, "castle") }
  if rng.below(2) == 0 { _ = crowd.act(1, :start) }
  kinds = List.filled_by(1 + rng.below(6), _ => rng.below(9))
  var heard = 0
  for _ in 0..3000 {
    _ = tasks.sleep(20ms)
    at = 1 + rng.below(5)
    guest = crowd.guests[at]
    sent = match kinds[rng.below(kinds.size)] {
      0 => crowd.join(guest, "castle")
      1 => crowd.rejoin(guest, rng.choice(crowd.seats[1..].last_items(5)) else panic("two joined"))
      2 => crowd.leave(guest)
      3 => crowd.reconnect(at)
      4 => crowd.act(guest, :start)
      5 => crowd.act(guest, :pass)
      6 => crowd.seat_robot(guest)
      7 => crowd.dismiss(guest, robot.names[rng.below(2)])
      else => crowd.act(guest, :skip)
    }

    heard += sent?.get(0)?.size else 0
  }

  expect heard < 32 << 10
}
