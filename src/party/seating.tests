import random
import ../dice { Dice }
import ../game { Players }

const too_often = "That's too much coming and going. Try again in 6 seconds."

test "six players can each sit down five times at once, and then one more every six seconds" {
  now = Clock.monotonic()
  var party = party_of([]), mail = List<Letter>()
  for _ in 0..5 {
    for guest in 0..6 { party.join(edit mail, guest, "player{guest}", now) }
    expect party.join(edit mail, 6, "Eve", now) fails Refused { why: "That table is full." }
    for guest in 0..6 { party.leave(edit mail, guest, is_for_good: true, now) }
  }

  expect party.join(edit mail, 0, "Ann", now) fails Refused { why } and why == too_often
  expect party.join(edit mail, 0, "Ann", now + 5999ms) fails Refused { .. }
  party.join(edit mail, 0, "Ann", now + 6s)
  expect party.join(edit mail, 1, "Bob", now + 6s) fails Refused { .. }
}

test "a robot uses one of the table's joins, and dismissing it uses none" {
  now = Clock.monotonic()
  var party = party_of(["Ann"]), mail = List<Letter>()
  for _ in 0..29 {
    party.seat_robot(edit mail, now)
    party.dismiss(edit mail, "Cog")
  }

  expect party.seat_robot(edit mail, now) fails Refused { why } and why == too_often
  party.seat_robot(edit mail, now + 6s)
}

test "a join that comes too soon unseats no robot, and one that unseats a robot counts once" {
  now = Clock.monotonic()
  var party = party_of(["Ann"]), mail = List<Letter>()
  for count in 0..29 {
    if count >= 5 { party.dismiss(edit mail, "Cog") }
    party.seat_robot(edit mail, now)
  }

  before = party.seats()
  mail.clear()
  expect party.seat_robot(edit mail, now) fails Refused { why: "That table is full." }
  expect party.join(edit mail, 1, "Bea", now) fails Refused { why } and why == too_often
  expect party.seats() == before and mail.is_empty()
  for guest in 1..3 { party.join(edit mail, guest, "player{guest}", now + 12s) }
}

test "a seat can be taken back five times at once, whatever others have tried" {
  var party = rigged_party(), mail = List<Letter>()
  now = Clock.monotonic()
  for _ in 0..50 {
    expect party.rejoin(edit mail, 9, "0".repeat(32), now) fails Refused { .. }
  }

  for seat in 0..3 {
    key = party.members[seat].key
    guest = 10 * (seat + 1)
    for device in 0..5 { _ = party.rejoin(edit mail, guest + device, key, now) }
    expect party.rejoin(edit mail, guest, key, now) fails Refused { why } and why == too_often
    expect party.rejoin(edit mail, guest, key, now + 5999ms) fails Refused { .. }
    expect party.rejoin(edit mail, guest, key, now + 6s) == guest + 4
  }
}

test "no key opens a robot's seat, or is kept for its story" {
  var party = seated_party(3, robots: 2), mail = List<Letter>()
  _ = party.send(0, "start")
  expect party.keys_in_play() == [party.members[0].key]
  expect party.rejoin(edit mail, 9, party.members[1].key, Clock.monotonic()) fails Refused { .. }
}

test "a player who comes back is told who isn't here, and that they can skip" {
  now = Clock.monotonic()
  var party = party_of(["Ann", "Cy", "Bea", "Di"]), mail = List<Letter>()
  party.game = Game.deal(["Bea", "Ann", "Di", "Cy"], deck.scenes, endings.all)
  has_cy_left = each(false, true)
  party.leave(edit mail, 1, is_for_good: has_cy_left, now)
  for guest in [0, 2] { party.leave(edit mail, guest, is_for_good: false, now) }

  mail.clear()
  _ = party.rejoin(edit mail, 9, party.members[0].key, now)
  missing = "Not here: {if has_cy_left { "Bea" } else { "Bea, Cy" }}.\nBea isn't here. Type skip to move on."
  expect read_by(mail, 9).contains("Bea to play.\n{missing}\n\nYour hand")
  expect read_by(mail, 3) == "Ann is back."
  expect party.send(9, "skip")[0].text == "\nAnn skips Bea's turn."
}

// The order of play, the turn, and who is here, away or replaced are all drawn.
test "coming back shows the ride, who's missing and the hand, to that player alone" (
  players: Players,
  seed: u32,
) {
  var rng = random.new(seed), mail = List<Letter>()
  var party = with Random = Dice { rng: random.stream(seed, 1) } {
    party_in_mid_game(players, edit rng)
  }

  game = party.running_game()
  returning = rng.below(players)
  key = party.members[party.guest_in(returning)].key
  var missing = List<Text>(), listeners = List<GuestId>()
  for seat, name in game.names {
    guest = party.guest_in(seat)
    if rng.below(2) == 0 {
      is_for_good = seat != returning and rng.below(2) == 0
      party.leave(edit mail, guest, is_for_good, party.turn_began)
      if seat != returning and not is_for_good { missing.push(name) }

      // Stand-ins may finish the game. crowd.tests checks what a key gets then.
      if not party.is_playing() { return }
    } else if seat != returning {
      listeners.push(guest)
    }
  }

  mail.clear()
  _ = party.rejoin(edit mail, 9, key, party.turn_began)
  news = "{game.names[returning]} is back."
  for guest in 0..players {
    expect read_by(mail, guest) == if listeners.has(guest) { news } else { "" }
  }

  var expected: List<Text> = [news, "", read_by(party.send(9, "ride"), 9)]
  if not missing.is_empty() { expected.push("Not here: {missing.join(", ")}.") }
  awaited = game.names[party.running_game().turns_taken % players]
  if missing.has(awaited) { expected.push("{awaited} isn't here. Type skip to move on.") }
  expected.append(["", read_by(party.send(9, "hand"), 9)])
  expect read_by(mail, 9) == expected.join("\n")

  // They're told to skip exactly when they can do so at once.
  can_skip = {
    party.act(edit mail, 9, :skip, party.turn_began)
    true
  } catch Refused(_) {
    false
  }

  expect can_skip == missing.has(awaited)
}
