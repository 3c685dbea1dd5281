// What crowd.tests shares with these tests, and its only ways to look inside a park.

pub fn empty_park() -> Park { Park {} }

pub fn guests_of(park: Park) -> List<GuestId> { park.guests.keys() }

pub fn table_name_of(park: Park, guest: GuestId) -> Name? { park.guests.at(guest).table_name }

pub fn party_at(park: Park, table_name: Str) -> read Party? { park.parties.get(table_name) }

pub fn deserted_since(park: Park, table_name: Str) -> MonotonicTime? {
  park.deserted_since.get(table_name)
}

// Sends the guest their mail, as their connection would, and returns it.
pub fn read_mail(edit park: Park, guest: GuestId) -> Text {
  text = park.begin_sending(guest)
  park.finish_sending(guest)
  text
}

// The key that a join's reply gives.
pub fn key_in(greeting: Str, table_name: Str) -> Text {
  rest = greeting.cut_text("rejoin {table_name} ").1 else panic("join gives a key")
  rest[..32]
}

// Tables.

fn Park.desert_a_game(edit self, table_name: Name) {
  var tx = Tx.for_test()
  guests = List.filled_by(3, _ => @admit())
  for guest in guests { @join(edit tx, guest, table_name, "p{guest}") }
  @act(edit tx, guests[0], :start)
  for guest in guests { @see_out(edit tx, guest) }
}

test "a table goes when its last player does" {
  var park = Park {}, tx = Tx.for_test()
  ann = park.admit()
  park.join(edit tx, ann, "castle", "Ann")
  park.see_out(edit tx, ann)
  expect park.parties.is_empty() and park.guests.is_empty()
}

test "a deserted game keeps its table for just 30 minutes" {
  var park = Park {}, tx = Tx.for_test()
  park.desert_a_game("castle")
  late = park.admit()
  _ = tasks.sleep(30m - 1s)
  expect park.join(edit tx, late, "castle", "Di") fails Refused { .. }
  _ = tasks.sleep(1s)
  park.join(edit tx, late, "castle", "Di")
}

test "past 5,000 deserted games, the first is cleared, but never a table with a guest" {
  var park = Park {}, tx = Tx.for_test()
  park.join(edit tx, park.admit(), "in-use", "Ann")
  for table_name in ["older", "newer"] {
    park.desert_a_game(table_name)
    _ = tasks.sleep(1s)
  }

  for number in 2..5000 { park.desert_a_game("t{number}") }
  expect park.parties.has("older")

  park.desert_a_game("extra")
  expect not park.parties.has("older") and park.parties.has("newer")
  expect park.parties.has("in-use") and park.parties.has("extra")
  expect park.deserted_since.size() == 5000 and park.parties.size() == 5001
}

test "someone who sits alone at 5,000 tables can't keep others from opening one" {
  var park = Park {}, tx = Tx.for_test()
  for number in 0..5000 { park.join(edit tx, park.admit(), "t{number}", "Eve") }
  ann = park.admit()
  park.join(edit tx, ann, "castle", "Ann")
  expect park.is_seated(ann)
}

// Kept stories.

// Three new guests play a game in which the whole table passes, and go. Returns the first one's
// key.
fn Park.finish_a_game(edit self, table_name: Name) -> Text {
  var tx = Tx.for_test()
  guests = List.filled_by(3, _ => @admit())
  for guest in guests { @join(edit tx, guest, table_name, "p{guest}") }
  key = key_in(read_mail(edit self, guests[0]), table_name)
  @act(edit tx, guests[0], :start)
  for _ in 0..12 {
    for guest in @guests.keys_where((_, each) => each.table_name == table_name) {
      @act(edit tx, guest, :pass) catch _ {}
    }
  }

  for guest in guests { @see_out(edit tx, guest) }
  key
}

test "a kept story holds no table's name, and outlasts a flood of deserted games" {
  var park = Park {}, tx = Tx.for_test()
  key = park.finish_a_game("castle")
  park.desert_a_game("castle")
  for number in 0..5000 { park.desert_a_game("t{number}") }
  expect not park.parties.has("castle")

  ann = park.admit()
  park.rejoin(edit tx, ann, "castle", key)
  expect read_mail(edit park, ann).starts_with("Hold tight!")
}

test "asking for a story doesn't help a deserted game to keep its table" {
  var park = Park {}, tx = Tx.for_test()
  key = park.finish_a_game("castle")
  park.desert_a_game("castle")
  ann = park.admit()
  _ = tasks.sleep(29m)
  park.rejoin(edit tx, ann, "castle", key)
  _ = tasks.sleep(1m)
  park.join(edit tx, ann, "castle", "Ann")
}

test "reading a story again with ride pushes no other story out" {
  var park = Park {}, tx = Tx.for_test()
  key = park.finish_a_game("castle")
  eve = park.admit()
  park.join(edit tx, eve, "tower", "Eve")
  _ = park.finish_a_game("tower")
  _ = read_mail(edit park, eve)
  for _ in 0..5000 { park.act(edit tx, eve, :ride) }
  expect read_mail(edit park, eve).starts_with("Hold tight!")

  ann = park.admit()
  park.rejoin(edit tx, ann, "castle", key)
  expect read_mail(edit park, ann).starts_with("Hold tight!")
}

test "a game that its last person leaves keeps no table, and pushes no story out" {
  var park = Park {}, tx = Tx.for_test()
  key = park.finish_a_game("tower")
  for _ in 1..5000 { park.archive.keep("other", [], "", Clock.monotonic()) }

  ann = park.admit()
  park.join(edit tx, ann, "castle", "Ann")
  for _ in 0..2 { park.seat_robot(edit tx, ann) }
  park.act(edit tx, ann, :start)
  park.leave(edit tx, ann)
  expect not read_mail(edit park, ann).contains("The secret endings:")
  expect park.parties.is_empty() and park.deserted_since.is_empty()

  park.rejoin(edit tx, ann, "tower", key)
  expect read_mail(edit park, ann).starts_with("Hold tight!")
}

// Unsent output.

test "an outbox that nobody reads stops growing" {
  var park = Park {}, tx = Tx.for_test()
  ann = park.admit()
  for _ in 0..300 { park.tell(edit tx, ann, "x".repeat(1000)) }
  text = read_mail(edit park, ann)
  expect park.outbox_of(ann).is_closed() and text.ends_with("x\nYou fell too far behind.\n")
  expect text.size < outbox.max_unsent + 100
  expect text.count("x\n") == 65  // These lines of 1,001 bytes are all that fit in 64 KB.
}

test "a player who rejoins over and over can't cut off a slow reader" {
  var park = Park {}, tx = Tx.for_test()
  guests = List.filled_by(4, _ => park.admit())
  for at, name in ["Eve-the-Terrible", "Ann", "Bob"] { park.join(edit tx, guests[at], "t", name) }
  key = key_in(read_mail(edit park, guests[0]), "t")
  park.act(edit tx, guests[1], :start)
  for _ in 0..1500 {
    for device in [guests[3], guests[0]] {
      park.rejoin(edit tx, device, "t", key) catch _ {}
    }
  }

  expect park.outbox_of(guests[2]).fell_behind is none
}

test "talk fills just half of an outbox, and only the guest who is behind misses any" {
  var park = Park {}, tx = Tx.for_test()
  (ann, bea) = (park.admit(), park.admit())
  park.join(edit tx, ann, "castle", "Ann")
  park.join(edit tx, bea, "castle", "Bea")
  for guest in [ann, bea] { _ = read_mail(edit park, guest) }

  remark: Remark = "x".repeat(245)
  line = "Ann says: {remark}\n"  // 128 of these make 32 KB.
  for _ in 0..300 {
    _ = tasks.sleep(1m)
    park.say(edit tx, ann, remark)
    expect read_mail(edit park, ann) == line
  }

  park.leave(edit tx, ann)
  expect read_mail(edit park, bea) == "{line.repeat(128)}Ann leaves. At table castle: Bea.\n"
  expect park.outbox_of(bea).fell_behind is none
  park.say(edit tx, bea, "Oh")
  expect read_mail(edit park, bea) == "Bea says: Oh\n"
}

test "output that's being sent counts toward the limits on talk and on unsent output" {
  var park = Park {}, tx = Tx.for_test()
  ann = park.admit()
  park.join(edit tx, ann, "castle", "Ann")
  park.tell(edit tx, ann, "x".repeat(32 << 10))
  _ = park.begin_sending(ann)
  park.say(edit tx, ann, "Hello?")
  expect not park.outbox_of(ann).has_mail()

  is_sent = each(false, true)
  if is_sent { park.finish_sending(ann) }
  park.tell(edit tx, ann, "x".repeat(32 << 10))
  expect (park.outbox_of(ann).fell_behind is none) == is_sent
}
