import random
import ../dice { Dice }
import ../endings { Ending }
import ../game { Players, Secrets }
import ../ride { Scene }

// What the shuffles give away.

// If any pair never came up, a player could rule something out from what they know.
test "a seat, a name, a card or another's ending says nothing of a player's ending" {
  var seats_and_names = Set<(Int, Text)>(), seats_and_cards = Set<(Int, Text)>()
  var seats_and_endings = Set<(Int, Text)>(), names_and_endings = Set<(Text, Text)>()
  var cards_and_endings = Set<(Text, Text)>(), neighbors_endings = Set<(Text, Text)>()
  for _ in 0..3000 {
    var party = seated_party(3)
    _ = party.send(0, "start")
    game = party.running_game()
    for seat, name in game.names {
      Secrets { hand, ending } = game.secrets_of(seat)
      neighbor = game.secrets_of((seat + 1) % 3)
      seats_and_names.add((seat, name))
      seats_and_cards.add((seat, hand[0].title))
      seats_and_endings.add((seat, ending.title))
      names_and_endings.add((name, ending.title))
      cards_and_endings.add((neighbor.hand[0].title, ending.title))
      neighbors_endings.add((neighbor.ending.title, ending.title))
    }
  }

  expect seats_and_names.size == 3 * 3 and seats_and_cards.size == 3 * 42
  expect seats_and_endings.size == 3 * 12 and names_and_endings.size == 3 * 12
  expect cards_and_endings.size == 42 * 12 and neighbors_endings.size == 12 * 11
}

test "after pass, play, play, pass, pass, the fifth player hasn't got the first one's old hand" {
  var games = 0, followed = 0
  while games < 100 {
    var party = seated_party(6)
    _ = party.send(0, "start")
    given_up = Set.of(party.cards_in(0))
    _ = party.send(party.guest_in(0), "pass")
    expect not party.cards_in(0).any(card => given_up.has(card))
    if not party.play_any_card(1) or not party.play_any_card(2) { continue }

    for seat in 3..5 { _ = party.send(party.guest_in(seat), "pass") }
    games += 1
    if Set.of(party.cards_in(4)) == given_up { followed += 1 }
  }

  expect followed <= 1
}

// The cards that aren't in a hand or in the ride.
fn Party.cards_in_pile(self) -> Set<Text> {
  game = @running_game()
  held = List.filled_by(game.names.size, seat => @cards_in(seat)).join([])
  Set.of(deck.scenes.map(card => card.title))
    .difference(Set.of(held + game.ride.scenes.map(card => card.title)))
}

// This tries the same two turns many times, as a player could who knew the order of the whole pile.
test "after a pass or a skip, any card in the pile may be drawn, or not" (
  players: Players,
  is_skip: Bool,
  seed: u32,
) {
  var rng = random.new(seed)
  start = party_in_mid_game(players, edit rng)
  seat = start.running_game().turns_taken % players
  next = (seat + 1) % players
  var drawn = Map<Text, Int>(), pile = Set<Text>()
  for trial in 0..150 {
    var party = copy start, mail = List<Letter>()
    (sender, action) = if is_skip { (next, Action.skip) } else { (seat, Action.pass) }
    with Random = Dice { rng: random.stream(seed, trial) } {
      party.act(edit mail, party.guest_in(sender), action, party.turn_began + 2m)
    }

    pile = party.cards_in_pile()
    party.running_game().pass(next)
    for card in party.cards_in(next) { drawn.increment(card) }
  }

  expect pile.all(card => drawn.has(card))

  // A pile of five or fewer is drawn whole.
  expect pile.size <= 5 or drawn.all((_, times) => times < 150)
}

// What the table gives away.

// Every player tries every kind of command, in turn and out of it, until the game ends.
test "nobody is sent another's cards or ending before the ride runs" (
  players: Players,
  robots: Robots,
  seed: u32,
) {
  var party = seated_party(players, robots), rng = random.new(seed)
  var mail = party.send(0, "start")
  while party.is_playing() {
    game = party.running_game()
    expect game.names[game.turns_taken % players].starts_with("player")  // It's no robot's turn.
    for letter in mail {
      for seat, name in game.names {
        if name == "player{letter.to}" { continue }
        secrets = game.secrets_of(seat)
        expect not letter.text.contains(secrets.ending.title)
        expect not secrets.hand.any(card => letter.text.contains(card.title))
      }
    }

    guest = rng.below(max(players - robots, 1))
    move = "{Char(show.card_letters[rng.below(5)])} {1 + rng.below(game.ride.scenes.size + 1)}"
    lines: List<Text> = ["ride", "hand", "pass", "try {move}", "play {move}", "play {move}"]
    mail = party.send(guest, lines[rng.below(lines.size)]) catch Refused(refused) {
      [Letter { to: guest, text: refused.why }]
    }
  }
}

// What one player does. A move is any line for `Party.act`.
type Step = move(Text) | say | drop | leave | rejoin | guess_key

// A table whose game was dealt from known cards. Player p is guest p, even after rejoining.
type World { party: Party, now: MonotonicTime, heard: List<Text> = [] }

fn World.new(players: Players, cards: [Scene], dealt: [Ending]) -> World {
  var party = seated_party(players)
  party.game = Game.deal(party.members.map(member => member.name), cards, dealt)
  World { party, now: party.turn_began }
}

// Notes all that `viewer` hears of the step, up to the reveal. Returns false if it was refused.
fn World.take_step(edit self, viewer: GuestId, player: GuestId, step: Step) -> Bool {
  var mail = List<Letter>()
  @now += 25s
  key = @party.members[player].key

  // Every world shuffles its pile in the same way on the same turn.
  dice = Dice { rng: random.new(@party.running_game().turns_taken) }
  {
    match step {
      :move(line) => with Random = take dice {
        @party.act(edit mail, player, action_of(line), @now)
      }
      :say => @party.say(edit mail, player, "Hmm", @now)
      :drop | :leave => with Random = take dice {
        @party.leave(edit mail, player, is_for_good: step is :leave, @now)
      }
      :rejoin => _ = @party.rejoin(edit mail, player, key, @now)
      :guess_key => _ = @party.rejoin(edit mail, player, "0".repeat(32), @now)
    }
  } catch Refused(refused) {
    if player == viewer { @heard.push(refused.why) }
    return false
  }

  for letter in mail {
    if letter.to != viewer { continue }
    @heard.push(letter.text.cut_text("The secret endings:").0)
  }

  true
}

// Player 0 never leaves for good, so the game can always be finished.
fn World.random_step(self, player: GuestId, edit rng: random.Rng) -> Step {
  if not @party.has_guest(player) {
    return if rng.below(3) == 0 { :guess_key } else { :rejoin }
  }

  places = @party.running_game().ride.scenes.size + 2
  move = "{Char(show.card_letters[rng.below(5)])} {1 + rng.below(places)}"
  match rng.below(42) {
    0 if player != 0 => :leave
    0..=3 => :drop
    4..=6 => :move("pass")
    7..=8 => :move("skip")
    9..=10 => :move("start")
    11..=13 => :move("ride")
    14..=16 => :move("hand")
    17..=21 => :move("try {move}")
    22..=23 => :say
    else => :move("play {move}")
  }
}

fn decoy() -> Scene { Scene { ..deck.scenes[0], title: "Decoy", needs: [] } }

// This needn't know how a leak would be worded. It plays a game, and then plays it again with other
// keys, other endings and other cards in place of those that the viewer never saw. A stand-in's
// moves depend on its own hand and ending, so it keeps those, and has to move as it did before.
test "a player hears the same whatever the others' secrets are" (players: Players, seed: u32) {
  var rng = random.new(seed)
  viewer = rng.below(players)
  cards = rng.sample(deck.scenes, deck.scenes.size)
  dealt = rng.sample(endings.all, endings.all.size)

  var real = World(players, cards, dealt), steps = List<(GuestId, Step)>(), seen = Set<Text>()
  var kept = Set.of([viewer])
  while real.party.is_playing() {
    player = rng.below(players)
    step = real.random_step(player, edit rng)
    if step is :leave { kept.add(player) }
    for seat in kept { seen.extend(real.party.cards_in(seat)) }
    was_carried_out = real.take_step(viewer, player, step)

    // Another's refused play might be accepted with other cards, and then it's a different game.
    if was_carried_out or player == viewer { steps.push((player, step)) } else { real.now -= 25s }
  }

  for scene in (real.party.game else panic("a game was dealt")).ride.scenes {
    seen.add(scene.title)
  }

  other_cards = cards.map(card => if seen.has(card.title) { card } else { decoy() })
  other_endings =
    List.filled_by(players, seat => dealt[if kept.has(seat) { seat } else { seat + 6 }])
  var other = World(players, other_cards, other_endings)
  for (player, step) in steps { _ = other.take_step(viewer, player, step) }
  expect other.heard == real.heard and not other.party.is_playing()
}
