import ./deck
import ./endings

fn card(title: Str) -> Scene {
  deck.scenes.first_where(scene => scene.title == title) else panic("no {title}")
}

// What a robot with this ending and hand does on this ride.
fn choice(row: [Str], wanted: Str, hand: [Str]) -> Text {
  var ride = Ride()
  for position, title in row { ride.insert(position, card(title)) }
  ending = endings.all.first_where(each => each.title == wanted) else panic("no {wanted}")
  move = choose(ride, Secrets { hand: hand.map(title => card(title)), ending }) else return "pass"
  "{hand[move.card]} as scene {move.position + 1}"
}

test "a tie goes to the lowest place, even with a later card" {
  hand = ["Carol Singers", "Hue and Cry", "The Pushy Peddler", "The Giant Moth", "The Coronation"]
  expect choice(["The Bagpipe Lesson"], "The Haunted Ruin", hand) == "The Coronation as scene 1"
  expect choice(["The Bagpipe Lesson"], "The Haunted Ruin", hand[..4])
    == "The Giant Moth as scene 2"
}

test "a tie in one place goes to the earliest card" {
  hand = ["Moat Pirates", "The Stray Goat", "The Wishing Jewel", "The Giant Moth", "The Cannonball"]
  expect choice([], "The Haunted Ruin", hand) == "The Wishing Jewel as scene 1"
  expect choice([], "The Haunted Ruin", hand.reversed()) == "The Giant Moth as scene 1"
}

test "a robot passes rather than lose ground, but plays a card that loses nothing" {
  var hand = [
    "Sausage Night",
    "The Stray Goat",
    "The Long Tongue",
    "The Fire Drill",
    "The Cannonball",
  ]
  expect choice([], "The Water Park", hand) == "pass"
  hand[2] = "Moat Pirates"
  expect choice([], "The Water Park", hand) == "Moat Pirates as scene 1"
}

test "a robot with nothing to lose plays any card that fits, and passes if none does" {
  expect choice([], "Frogs' Legs for Supper", ["The Stray Goat", "The Fire Drill"])
    == "The Fire Drill as scene 1"
  expect choice([], "Frogs' Legs for Supper", ["The Stray Goat", "The Cannonball"]) == "pass"
  expect choice([], "Frogs' Legs for Supper", []) == "pass"
}
