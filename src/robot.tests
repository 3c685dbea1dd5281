import random
import ./deck
import ./dice { Dice }
import ./endings
import ./game { Players }

fn card(title: Str) -> Scene {
  deck.scenes.first_where(scene => scene.title == title) else panic("no {title}")
}

// What a robot with this ending and hand does on this ride.
fn choice(row: [Str], wanted: Str, hand: [Str]) -> Text {
  var ride = Ride()
  for position, title in row { ride.insert(position, card(title)) }
  ending = endings.all.first_where(each => each.title == wanted) else panic("no {wanted}")
  move = choose(ride, Secrets { hand: hand.map(title => card(title)), ending }) else return "pass"
  "{hand[move.card]} as scene {move.position + 1}"
}

test "a tie goes to the lowest place, even with a later card" {
  hand = ["Carol Singers", "Hue and Cry", "The Pushy Peddler", "The Giant Moth", "The Coronation"]
  expect choice(["The Bagpipe Lesson"], "The Haunted Ruin", hand) == "The Coronation as scene 1"
  expect choice(["The Bagpipe Lesson"], "The Haunted Ruin", hand[..4])
    == "The Giant Moth as scene 2"
}

test "a tie in one place goes to the earliest card" {
  hand = ["Moat Pirates", "The Stray Goat", "The Wishing Jewel", "The Giant Moth", "The Cannonball"]
  expect choice([], "The Haunted Ruin", hand) == "The Wishing Jewel as scene 1"
  expect choice([], "The Haunted Ruin", hand.reversed()) == "The Giant Moth as scene 1"
}

test "a robot passes rather than lose ground, but plays a card that loses nothing" {
  var hand = [
    "Sausage Night",
    "The Stray Goat",
    "The Long Tongue",
    "The Fire Drill",
    "The Cannonball",
  ]
  expect choice([], "The Water Park", hand) == "pass"
  hand[2] = "Moat Pirates"
  expect choice([], "The Water Park", hand) == "Moat Pirates as scene 1"
}

test "a robot with nothing to lose plays any card that fits, and passes if none does" {
  expect choice([], "Frogs' Legs for Supper", ["The Stray Goat", "The Fire Drill"])
    == "The Fire Drill as scene 1"
  expect choice([], "Frogs' Legs for Supper", ["The Stray Goat", "The Cannonball"]) == "pass"
  expect choice([], "Frogs' Legs for Supper", []) == "pass"
}

// The rule as NOTES.md words it, by way of what `try` would show a person in that seat.
fn plain_choice(game: Game, seat: Int) -> Move? {
  wishes = game.secrets_of(seat).ending.facts
  var moves = List<(Int, Int, Int)>()
  for card in 0..game.secrets_of(seat).hand.size {
    for position in 0..=game.ride.scenes.size {
      castle = (game.preview(seat, card, position) catch _ { continue }).castle_at_end()
      moves.push((-wishes.count(fact => castle.facts.has(fact)), position, card))
    }
  }

  (lost, position, card) = try moves.sorted().first()
  if -lost < wishes.count(fact => game.ride.castle_at_end().facts.has(fact)) { return none }
  Move { card, position }
}

// Any of the seats may be robots, even all of them. The others always pass.
test "robots take all their own turns as the rule says, and nobody else's" (
  players: Players,
  seed: u32,
) {
  var rng = random.new(seed)
  seated = List.filled_by(players, seat => "player{seat}")
  robots = seated.filter(_ => rng.below(4) > 0)
  var game = Game.deal(seated, rng.sample(deck.scenes, 42), rng.sample(endings.all, players))
  while not game.is_over() {
    var model = copy game, expected = List<Text>()
    with Random = Dice { rng: random.stream(seed, game.turns_taken) } {
      while model.whose_turn() is some(seat) and robots.has(seated[seat]) {
        if plain_choice(model, seat) is some(Move { card, position }) {
          title = model.secrets_of(seat).hand[card].title
          expected.push("\n{seated[seat]} inserts {title} as scene {position + 1}.")
          model.play(seat, card, position)
        } else {
          expected.push("\n{seated[seat]} passes, and takes a new hand.")
          model.pass(seat)
        }
      }
    }

    turns = with Random = Dice { rng: random.stream(seed, game.turns_taken) } {
      take_turns(edit game, robots)
    }

    expect turns.map(turn => turn.line()) == expected and game == model
    if game.whose_turn() is some(seat) { game.pass(seat) }
  }
}
