import random
import ./command
import ./dice { Dice }
import ./endings { Ending }
import ./game { Players, Secrets }
import ./ride { Scene }

// Ways to build a table. The parts' tests use these helpers too.

// The first person is guest 0, and so on.
fn party_of(people: [Str]) -> Party {
  var party = Party("castle", Clock.monotonic()), mail = List<Letter>()
  for guest, name in people { party.join(edit mail, guest, name, Clock.monotonic()) }
  party
}

type Robots = Int where 0 <= it < max_players

// Guest 0 is player0, and so on. However many robots are asked for, one player is a person.
fn seated_party(players: Players, robots: Robots = 0) -> Party {
  names = List.filled_by(max(players - robots, 1), guest => "player{guest}")
  var party = party_of(names.map(name => name[..])), mail = List<Letter>()
  while party.members.size < players { party.seat_robot(edit mail, Clock.monotonic()) }
  party
}

// Ann, Bob and Cy play in that order. Ann holds the thief, Bob the battering ram, and Cy the shadow
// puppets, each as card a.
fn rigged_party() -> Party {
  var party = party_of(["Ann", "Bob", "Cy"]), cards = deck.scenes
  for seat, title in ["The Tiptoeing Thief", "The Battering Ram", "Shadow Puppets"] {
    cards.swap(seat * 5, cards.find_where(card => card.title == title) else panic("no {title}"))
  }

  party.game = Game.deal(["Ann", "Bob", "Cy"], cards, endings.all)
  party
}

// A game at some point before its last two turns. Some have many plays, and so a short pile.
fn party_in_mid_game(players: Players, edit rng: random.Rng) -> Party {
  var party = seated_party(players)
  _ = party.send(0, "start")
  for turn in 0..rng.below(party.running_game().rounds() * players - 1) {
    seat = turn % players
    if rng.below(5) == 0 or not party.play_any_card(seat) {
      _ = party.send(party.guest_in(seat), "pass")
    }
  }

  party
}

// Ways to play at one.

fn action_of(line: Str) -> Action {
  :act(action) = command.parse(line) else panic("{line} isn't an action")
  action
}

fn Party.send(edit self, guest: GuestId, line: Str) -> List<Letter> {
  var mail = List<Letter>()
  @act(edit mail, guest, action_of(line), Clock.monotonic())
  mail
}

fn Party.refusal(edit self, guest: GuestId, line: Str) -> Text {
  _ = @send(guest, line) catch Refused(refused) { return refused.why }
  "not refused"
}

// Returns false if none of the seat's cards can open the ride.
fn Party.play_any_card(edit self, seat: Int) -> Bool {
  for letter in show.card_letters.chars {
    _ = @send(@guest_in(seat), "play {letter} 1") catch Refused(_) { continue }
    return true
  }

  false
}

// Ways to look at one.

// All that the mail says to one guest, as they'd read it.
fn read_by(mail: [Letter], guest: GuestId) -> Text {
  mail.filter(letter => letter.to == guest).map(letter => letter.text).join("\n")
}

fn Party.seats(self) -> List<(Name, Text, Presence)> {
  @members.map(member => (member.name, member.key, member.presence))
}

// The guest who has this seat, in a game at a `seated_party`.
fn Party.guest_in(self, seat: Int) -> GuestId {
  name = @running_game().names[seat]
  name.trim_prefix("player").to_int() else panic("{name} has a number")
}

fn Party.cards_in(self, seat: Int) -> List<Text> {
  (@game else panic("a game was dealt")).secrets_of(seat).hand.map(card => card.title)
}

test "a refusal names the scene, the direction and the fact, and keeps the turn" {
  var party = rigged_party()
  expect party.refusal(0, "play e 1")
    == "Dragon Hiccups would break going out: it lacks dragon awake."
  expect party.refusal(0, "play a 2") == "That place is past the end of the ride."
  expect party.refusal(1, "play a 1") == "It isn't your turn."
  expect party.send(0, "play a 1")[0].text == "\nAnn inserts The Tiptoeing Thief as scene 1."

  verb = each("play", "try")
  expect party.refusal(1, "{verb} a 1")
    == "The Tiptoeing Thief would break going out: it lacks dragon asleep."
  expect party.refusal(1, "{verb} a 2")
    == "The Tiptoeing Thief would break rolling back: it lacks dragon asleep."
}

test "trying a card changes nothing, and only its player sees it" {
  var party = rigged_party()
  before = party
  [letter] = party.send(2, "try a 1") else panic("one letter is sent")
  expect letter.to == 2 and letter.text.contains(" 1  Shadow Puppets")
  expect party.game == before.game and party.turn_began == before.turn_began
  expect party.seats() == before.seats()
}

test "trying a card says how the ending would stand with it" {
  var party = rigged_party()
  party.game = Game.deal(["Ann", "Bob", "Cy"], deck.scenes, endings.all[6..])
  ending = "Your secret ending: The Water Park (gate open and moat full).\n"
  expect party.send(0, "hand")[0].text.contains("{ending}On this ride, it lacks gate open.")

  // The thief opens the gate only on the way back.
  expect party.send(0, "try a 1")[0].text.ends_with("{ending}On this ride, it comes true!")
  expect party.send(0, "try c 1")[0].text.ends_with("it lacks gate open and moat full.")
}

test "turns go round in the order that was announced, for the stated rounds" {
  (players, rounds) = each((3, 4), (4, 3), (5, 3), (6, 2))
  var party = seated_party(players)
  order = party.send(0, "start")[0].text.cut_text("play is ").1 else panic("the order is announced")
  for round in 1..=rounds {
    for name in order.trim_suffix(".").split_text(", ") {
      guest = name.trim_prefix("player").to_int() else panic("{name} has a number")
      expect party.send(0, "ride")[0].text.ends_with("Round {round} of {rounds}: {name} to play.")
      expect party.refusal((guest + 1) % players, "pass") == "It isn't your turn."
      _ = party.send(guest, "pass")
    }
  }

  expect party.send(0, "ride")[0].text.contains("The secret endings:")
}

const too_often = "That's too much coming and going. Try again in 6 seconds."

test "six players can each sit down five times at once, and then one more every six seconds" {
  now = Clock.monotonic()
  var party = party_of([]), mail = List<Letter>()
  for _ in 0..5 {
    for guest in 0..6 { party.join(edit mail, guest, "player{guest}", now) }
    expect party.join(edit mail, 6, "Eve", now) fails Refused { why: "That table is full." }
    for guest in 0..6 { party.leave(edit mail, guest, is_for_good: true, now) }
  }

  expect party.join(edit mail, 0, "Ann", now) fails Refused { why } and why == too_often
  expect party.join(edit mail, 0, "Ann", now + 5999ms) fails Refused { .. }
  party.join(edit mail, 0, "Ann", now + 6s)
  expect party.join(edit mail, 1, "Bob", now + 6s) fails Refused { .. }
}

test "a robot uses one of the table's joins, and dismissing it uses none" {
  now = Clock.monotonic()
  var party = party_of(["Ann"]), mail = List<Letter>()
  for _ in 0..29 {
    party.seat_robot(edit mail, now)
    party.dismiss(edit mail, "Cog")
  }

  expect party.seat_robot(edit mail, now) fails Refused { why } and why == too_often
  party.seat_robot(edit mail, now + 6s)
}

test "a join that comes too soon unseats no robot, and one that unseats a robot counts once" {
  now = Clock.monotonic()
  var party = party_of(["Ann"]), mail = List<Letter>()
  for count in 0..29 {
    if count >= 5 { party.dismiss(edit mail, "Cog") }
    party.seat_robot(edit mail, now)
  }

  before = party.seats()
  mail.clear()
  expect party.seat_robot(edit mail, now) fails Refused { why: "That table is full." }
  expect party.join(edit mail, 1, "Bea", now) fails Refused { why } and why == too_often
  expect party.seats() == before and mail.is_empty()
  for guest in 1..3 { party.join(edit mail, guest, "player{guest}", now + 12s) }
}

test "a seat can be taken back five times at once, whatever others have tried" {
  var party = rigged_party(), mail = List<Letter>()
  now = Clock.monotonic()
  for _ in 0..50 {
    expect party.rejoin(edit mail, 9, "0".repeat(32), now) fails Refused { .. }
  }

  for seat in 0..3 {
    key = party.members[seat].key
    guest = 10 * (seat + 1)
    for device in 0..5 { _ = party.rejoin(edit mail, guest + device, key, now) }
    expect party.rejoin(edit mail, guest, key, now) fails Refused { why } and why == too_often
    expect party.rejoin(edit mail, guest, key, now + 5999ms) fails Refused { .. }
    expect party.rejoin(edit mail, guest, key, now + 6s) == guest + 4
  }
}

test "a seat can say 32 KB at once and then 1 KB a minute, and that costs nobody else any" {
  var party = rigged_party(), mail = List<Letter>()
  now = Clock.monotonic()
  remark: Remark = "x".repeat(246)  // With "Ann says: ", this is 256 bytes.
  for _ in 0..128 { party.say(edit mail, 0, remark, now) }
  expect mail.size == 3 * 128

  // A new connection doesn't bring a new allowance.
  _ = party.rejoin(edit mail, 9, party.members[0].key, now)
  mail.clear()
  expect party.say(edit mail, 9, remark, now) fails Refused {
    why: "That's too much talk. Try again in 15 seconds.",
  }

  expect party.say(edit mail, 9, remark, now + 14_999ms) fails Refused { .. }
  expect mail.is_empty()

  for _ in 0..128 { party.say(edit mail, 1, remark, now) }
  party.say(edit mail, 9, remark, now + 15s)
  expect party.say(edit mail, 9, remark, now + 15s) fails Refused { .. }
  expect party.refusal(9, "pass") == "not refused"
}

test "someone who types 120 words a minute all day is never refused" {
  var party = party_of(["sixteen-letters_"]), mail = List<Letter>()
  start = Clock.monotonic()
  for line in 0..24 * 60 * 12 {
    mail.clear()
    party.say(edit mail, 0, "word ".repeat(10), start + 5s * line)
    expect mail.size == 1
  }
}

test "a player who comes back is told who isn't here, and that they can skip" {
  now = Clock.monotonic()
  var party = party_of(["Ann", "Cy", "Bea", "Di"]), mail = List<Letter>()
  party.game = Game.deal(["Bea", "Ann", "Di", "Cy"], deck.scenes, endings.all)
  has_cy_left = each(false, true)
  party.leave(edit mail, 1, is_for_good: has_cy_left, now)
  for guest in [0, 2] { party.leave(edit mail, guest, is_for_good: false, now) }

  mail.clear()
  _ = party.rejoin(edit mail, 9, party.members[0].key, now)
  missing = "Not here: {if has_cy_left { "Bea" } else { "Bea, Cy" }}.\nBea isn't here. Type skip to move on."
  expect read_by(mail, 9).contains("Bea to play.\n{missing}\n\nYour hand")
  expect read_by(mail, 3) == "Ann is back."
  expect party.send(9, "skip")[0].text == "\nAnn skips Bea's turn."
}

// If any pair never came up, a player could rule something out from what they know.
test "a seat, a name, a card or another's ending says nothing of a player's ending" {
  var seats_and_names = Set<(Int, Text)>(), seats_and_cards = Set<(Int, Text)>()
  var seats_and_endings = Set<(Int, Text)>(), names_and_endings = Set<(Text, Text)>()
  var cards_and_endings = Set<(Text, Text)>(), neighbors_endings = Set<(Text, Text)>()
  for _ in 0..3000 {
    var party = seated_party(3)
    _ = party.send(0, "start")
    game = party.running_game()
    for seat, name in game.names {
      Secrets { hand, ending } = game.secrets_of(seat)
      neighbor = game.secrets_of((seat + 1) % 3)
      seats_and_names.add((seat, name))
      seats_and_cards.add((seat, hand[0].title))
      seats_and_endings.add((seat, ending.title))
      names_and_endings.add((name, ending.title))
      cards_and_endings.add((neighbor.hand[0].title, ending.title))
      neighbors_endings.add((neighbor.ending.title, ending.title))
    }
  }

  expect seats_and_names.size == 3 * 3 and seats_and_cards.size == 3 * 42
  expect seats_and_endings.size == 3 * 12 and names_and_endings.size == 3 * 12
  expect cards_and_endings.size == 42 * 12 and neighbors_endings.size == 12 * 11
}

test "after pass, play, play, pass, pass, the fifth player hasn't got the first one's old hand" {
  var games = 0, followed = 0
  while games < 100 {
    var party = seated_party(6)
    _ = party.send(0, "start")
    given_up = Set.of(party.cards_in(0))
    _ = party.send(party.guest_in(0), "pass")
    expect not party.cards_in(0).any(card => given_up.has(card))
    if not party.play_any_card(1) or not party.play_any_card(2) { continue }

    for seat in 3..5 { _ = party.send(party.guest_in(seat), "pass") }
    games += 1
    if Set.of(party.cards_in(4)) == given_up { followed += 1 }
  }

  expect followed <= 1
}

// The cards that aren't in a hand or in the ride.
fn Party.cards_in_pile(self) -> Set<Text> {
  game = @running_game()
  held = List.filled_by(game.names.size, seat => @cards_in(seat)).join([])
  Set.of(deck.scenes.map(card => card.title))
    .difference(Set.of(held + game.ride.scenes.map(card => card.title)))
}

// This tries the same two turns many times, as a player could who knew the order of the whole pile.
test "after a pass or a skip, any card in the pile may be drawn, or not" (
  players: Players,
  is_skip: Bool,
  seed: u32,
) {
  var rng = random.new(seed)
  start = party_in_mid_game(players, edit rng)
  seat = start.running_game().turns_taken % players
  next = (seat + 1) % players
  var drawn = Map<Text, Int>(), pile = Set<Text>()
  for trial in 0..150 {
    var party = copy start, mail = List<Letter>()
    (sender, action) = if is_skip { (next, Action.skip) } else { (seat, Action.pass) }
    with Random = Dice { rng: random.stream(seed, trial) } {
      party.act(edit mail, party.guest_in(sender), action, party.turn_began + 2m)
    }

    pile = party.cards_in_pile()
    party.running_game().pass(next)
    for card in party.cards_in(next) { drawn.increment(card) }
  }

  expect pile.all(card => drawn.has(card))

  // A pile of five or fewer is drawn whole.
  expect pile.size <= 5 or drawn.all((_, times) => times < 150)
}

// The order of play, the turn, and who is here, away or replaced are all drawn.
test "coming back shows the ride, who's missing and the hand, to that player alone" (
  players: Players,
  seed: u32,
) {
  var rng = random.new(seed), mail = List<Letter>()
  var party = with Random = Dice { rng: random.stream(seed, 1) } {
    party_in_mid_game(players, edit rng)
  }

  game = party.running_game()
  returning = rng.below(players)
  key = party.members[party.guest_in(returning)].key
  var missing = List<Text>(), listeners = List<GuestId>()
  for seat, name in game.names {
    guest = party.guest_in(seat)
    if rng.below(2) == 0 {
      is_for_good = seat != returning and rng.below(2) == 0
      party.leave(edit mail, guest, is_for_good, party.turn_began)
      if seat != returning and not is_for_good { missing.push(name) }

      // Stand-ins may finish the game. park.tests checks what a key gets then.
      if not party.is_playing() { return }
    } else if seat != returning {
      listeners.push(guest)
    }
  }

  mail.clear()
  _ = party.rejoin(edit mail, 9, key, party.turn_began)
  news = "{game.names[returning]} is back."
  for guest in 0..players {
    expect read_by(mail, guest) == if listeners.has(guest) { news } else { "" }
  }

  var expected: List<Text> = [news, "", read_by(party.send(9, "ride"), 9)]
  if not missing.is_empty() { expected.push("Not here: {missing.join(", ")}.") }
  awaited = game.names[party.running_game().turns_taken % players]
  if missing.has(awaited) { expected.push("{awaited} isn't here. Type skip to move on.") }
  expected.append(["", read_by(party.send(9, "hand"), 9)])
  expect read_by(mail, 9) == expected.join("\n")

  // They're told to skip exactly when they can do so at once.
  can_skip = {
    party.act(edit mail, 9, :skip, party.turn_began)
    true
  } catch Refused(_) {
    false
  }

  expect can_skip == missing.has(awaited)
}

// Every player tries every kind of command, in turn and out of it, until the game ends.
test "nobody is sent another's cards or ending before the ride runs" (
  players: Players,
  robots: Robots,
  seed: u32,
) {
  var party = seated_party(players, robots), rng = random.new(seed)
  var mail = party.send(0, "start")
  while party.is_playing() {
    game = party.running_game()
    expect game.names[game.turns_taken % players].starts_with("player")  // It's no robot's turn.
    for letter in mail {
      for seat, name in game.names {
        if name == "player{letter.to}" { continue }
        secrets = game.secrets_of(seat)
        expect not letter.text.contains(secrets.ending.title)
        expect not secrets.hand.any(card => letter.text.contains(card.title))
      }
    }

    guest = rng.below(max(players - robots, 1))
    move = "{Char(show.card_letters[rng.below(5)])} {1 + rng.below(game.ride.scenes.size + 1)}"
    lines: List<Text> = ["ride", "hand", "pass", "try {move}", "play {move}", "play {move}"]
    mail = party.send(guest, lines[rng.below(lines.size)]) catch Refused(refused) {
      [Letter { to: guest, text: refused.why }]
    }
  }
}

// What one player does. A move is any line for `Party.act`.
type Step = move(Text) | say | drop | leave | rejoin | guess_key

// A table whose game was dealt from known cards. Player p is guest p, even after rejoining.
type World { party: Party, now: MonotonicTime, heard: List<Text> = [] }

fn World.new(players: Players, cards: [Scene], dealt: [Ending]) -> World {
  var party = seated_party(players)
  party.game = Game.deal(party.members.map(member => member.name), cards, dealt)
  World { party, now: party.turn_began }
}

// Notes all that `viewer` hears of the step, up to the reveal. Returns false if it was refused.
fn World.take_step(edit self, viewer: GuestId, player: GuestId, step: Step) -> Bool {
  var mail = List<Letter>()
  @now += 25s
  key = @party.members[player].key

  // Every world shuffles its pile in the same way on the same turn.
  dice = Dice { rng: random.new(@party.running_game().turns_taken) }
  {
    match step {
      :move(line) => with Random = take dice {
        @party.act(edit mail, player, action_of(line), @now)
      }
      :say => @party.say(edit mail, player, "Hmm", @now)
      :drop | :leave => with Random = take dice {
        @party.leave(edit mail, player, is_for_good: step is :leave, @now)
      }
      :rejoin => _ = @party.rejoin(edit mail, player, key, @now)
      :guess_key => _ = @party.rejoin(edit mail, player, "0".repeat(32), @now)
    }
  } catch Refused(refused) {
    if player == viewer { @heard.push(refused.why) }
    return false
  }

  for letter in mail {
    if letter.to != viewer { continue }
    @heard.push(letter.text.cut_text("The secret endings:").0)
  }

  true
}

// Player 0 never leaves for good, so the game can always be finished.
fn World.random_step(self, player: GuestId, edit rng: random.Rng) -> Step {
  if not @party.has_guest(player) {
    return if rng.below(3) == 0 { :guess_key } else { :rejoin }
  }

  places = @party.running_game().ride.scenes.size + 2
  move = "{Char(show.card_letters[rng.below(5)])} {1 + rng.below(places)}"
  match rng.below(42) {
    0 if player != 0 => :leave
    0..=3 => :drop
    4..=6 => :move("pass")
    7..=8 => :move("skip")
    9..=10 => :move("start")
    11..=13 => :move("ride")
    14..=16 => :move("hand")
    17..=21 => :move("try {move}")
    22..=23 => :say
    else => :move("play {move}")
  }
}

// This needn't know how a leak would be worded. It plays a game, and then plays it again with other
// keys, other endings and other cards in place of those that the viewer never saw. A stand-in's
// moves depend on its own hand and ending, so it keeps those, and has to move as it did before.
test "a player hears the same whatever the others' secrets are" (players: Players, seed: u32) {
  var rng = random.new(seed)
  viewer = rng.below(players)
  cards = rng.sample(deck.scenes, deck.scenes.size)
  dealt = rng.sample(endings.all, endings.all.size)

  var real = World(players, cards, dealt), steps = List<(GuestId, Step)>(), seen = Set<Text>()
  var kept = Set.of([viewer])
  while real.party.is_playing() {
    player = rng.below(players)
    step = real.random_step(player, edit rng)
    if step is :leave { kept.add(player) }
    for seat in kept { seen.extend(real.party.cards_in(seat)) }
    was_carried_out = real.take_step(viewer, player, step)

    // Another's refused play might be accepted with other cards, and then it's a different game.
    if was_carried_out or player == viewer { steps.push((player, step)) } else { real.now -= 25s }
  }

  for scene in (real.party.game else panic("a game was dealt")).ride.scenes {
    seen.add(scene.title)
  }

  other_cards = cards.map(card => if seen.has(card.title) { card } else { decoy() })
  other_endings =
    List.filled_by(players, seat => dealt[if kept.has(seat) { seat } else { seat + 6 }])
  var other = World(players, other_cards, other_endings)
  for (player, step) in steps { _ = other.take_step(viewer, player, step) }
  expect other.heard == real.heard and not other.party.is_playing()
}

fn decoy() -> Scene { Scene { ..deck.scenes[0], title: "Decoy", needs: [] } }

test "at the deal, each player is sent the order, the ride and their own cards" (players: Players) {
  var party = seated_party(players)
  mail = party.send(0, "start")
  game = party.running_game()
  for guest in 0..players {
    seat = game.names.find("player{guest}") else panic("everyone has a seat")
    prompt = "\n\nYour turn, player{guest}. Type play CARD PLACE, try CARD PLACE or pass."
    expect mail.filter(letter => letter.to == guest).map(letter => letter.text) == [
      "\nplayer0 deals. The order of play is {game.names.join(", ")}.",
      "\n{show.board(game.ride)}\n\nRound 1 of {game.rounds()}: {game.names[0]} to play.",
      "\n{show.hand(game.secrets_of(seat), game.ride)}{if seat == 0 { prompt } else { "" }}",
    ]
  }
}

test "at a deal with robots, each person is sent their moves, one ride and one hand" (
  players: Players,
  robots: Robots,
  seed: u32,
) {
  var party = seated_party(players, robots)
  mail = with Random = Dice { rng: random.new(seed) } { party.send(0, "start") }
  order = party.running_game().names
  first = order.find_where(name => name.starts_with("player")) else panic("a person plays")
  for guest in 0..max(players - robots, 1) {
    view =
      "\n{read_by(party.send(guest, "ride"), guest)}\n\n{read_by(party.send(guest, "hand"), guest)}"
    expect view.contains(": {order[first]} to play.")
    news = read_by(mail, guest).strip_suffix(view) else panic("the ride and the hand come last")
    expect news.lines().filter(line => line != "").map(line => line.cut(' ').0)
      == ["player0"] + order[..first].map(name => name[..])
  }
}

test "no key opens a robot's seat, or is kept for its story" {
  var party = seated_party(3, robots: 2), mail = List<Letter>()
  _ = party.send(0, "start")
  expect party.keys_in_play() == [party.members[0].key]
  expect party.rejoin(edit mail, 9, party.members[1].key, Clock.monotonic()) fails Refused { .. }
}
