import random
import ./command
import ./game { Players }

// Ways to build a table. The parts' tests use these helpers too.

// The first person is guest 0, and so on.
fn party_of(people: [Str]) -> Party {
  var party = Party("castle", Clock.monotonic()), mail = List<Letter>()
  for guest, name in people { party.join(edit mail, guest, name, Clock.monotonic()) }
  party
}

type Robots = Int where 0 <= it < max_players

// Guest 0 is player0, and so on. However many robots are asked for, one player is a person.
fn seated_party(players: Players, robots: Robots = 0) -> Party {
  names = List.filled_by(max(players - robots, 1), guest => "player{guest}")
  var party = party_of(names.map(name => name[..])), mail = List<Letter>()
  while party.members.size < players { party.seat_robot(edit mail, Clock.monotonic()) }
  party
}

// Ann, Bob and Cy play in that order. Ann holds the thief, Bob the battering ram, and Cy the shadow
// puppets, each as card a.
fn rigged_party() -> Party {
  var party = party_of(["Ann", "Bob", "Cy"]), cards = deck.scenes
  for seat, title in ["The Tiptoeing Thief", "The Battering Ram", "Shadow Puppets"] {
    cards.swap(seat * 5, cards.find_where(card => card.title == title) else panic("no {title}"))
  }

  party.game = Game.deal(["Ann", "Bob", "Cy"], cards, endings.all)
  party
}

// A game at some point before its last two turns. Some have many plays, and so a short pile.
fn party_in_mid_game(players: Players, edit rng: random.Rng) -> Party {
  var party = seated_party(players)
  _ = party.send(0, "start")
  for turn in 0..rng.below(party.running_game().rounds() * players - 1) {
    seat = turn % players
    if rng.below(5) == 0 or not party.play_any_card(seat) {
      _ = party.send(party.guest_in(seat), "pass")
    }
  }

  party
}

// Ways to play at one.

fn action_of(line: Str) -> Action {
  :act(action) = command.parse(line) else panic("{line} isn't an action")
  action
}

fn Party.send(edit self, guest: GuestId, line: Str) -> List<Letter> {
  var mail = List<Letter>()
  @act(edit mail, guest, action_of(line), Clock.monotonic())
  mail
}

fn Party.refusal(edit self, guest: GuestId, line: Str) -> Text {
  _ = @send(guest, line) catch Refused(refused) { return refused.why }
  "not refused"
}

// Returns false if none of the seat's cards can open the ride.
fn Party.play_any_card(edit self, seat: Int) -> Bool {
  for letter in show.card_letters.chars {
    _ = @send(@guest_in(seat), "play {letter} 1") catch Refused(_) { continue }
    return true
  }

  false
}

// Ways to look at one.

// All that the mail says to one guest, as they'd read it.
fn read_by(mail: [Letter], guest: GuestId) -> Text {
  mail.filter(letter => letter.to == guest).map(letter => letter.text).join("\n")
}

fn Party.seats(self) -> List<(Name, Text, Presence)> {
  @members.map(member => (member.name, member.key, member.presence))
}

// The guest who has this seat, in a game at a `seated_party`.
fn Party.guest_in(self, seat: Int) -> GuestId {
  name = @running_game().names[seat]
  name.trim_prefix("player").to_int() else panic("{name} has a number")
}

fn Party.cards_in(self, seat: Int) -> List<Text> {
  (@game else panic("a game was dealt")).secrets_of(seat).hand.map(card => card.title)
}

// Talk.

test "a seat can say 32 KB at once and then 1 KB a minute, and that costs nobody else any" {
  var party = rigged_party(), mail = List<Letter>()
  now = Clock.monotonic()
  remark: Remark = "x".repeat(246)  // With "Ann says: ", this is 256 bytes.
  for _ in 0..128 { party.say(edit mail, 0, remark, now) }
  expect mail.size == 3 * 128

  // A new connection doesn't bring a new allowance.
  _ = party.rejoin(edit mail, 9, party.members[0].key, now)
  mail.clear()
  expect party.say(edit mail, 9, remark, now) fails Refused {
    why: "That's too much talk. Try again in 15 seconds.",
  }

  expect party.say(edit mail, 9, remark, now + 14_999ms) fails Refused { .. }
  expect mail.is_empty()

  for _ in 0..128 { party.say(edit mail, 1, remark, now) }
  party.say(edit mail, 9, remark, now + 15s)
  expect party.say(edit mail, 9, remark, now + 15s) fails Refused { .. }
  expect party.refusal(9, "pass") == "not refused"
}

test "someone who types 120 words a minute all day is never refused" {
  var party = party_of(["sixteen-letters_"]), mail = List<Letter>()
  start = Clock.monotonic()
  for line in 0..24 * 60 * 12 {
    mail.clear()
    party.say(edit mail, 0, "word ".repeat(10), start + 5s * line)
    expect mail.size == 1
  }
}
