import ./deck
import ./endings

test "the story goes out and back, and knows what was true already" {
  var ride = Ride()
  ride.insert(0, deck.scenes[0])
  ride.insert(1, deck.scenes[1])
  expect narrate(ride) == """
    Hold tight! The car clanks out of the station. All around you, the dragon is
    asleep, the gate is shut, the torches are lit, the crown is safe, the prince
    is human and the moat is full.

     1  The Tiptoeing Thief
        A thief tiptoes past the sleeping dragon, toward the royal cushion. The
        crown is stolen!

     2  The Mighty Snore
        The dragon lets out a snore like a gale. Every torch goes out!

    The car climbs the last hill... slows... stalls... and rolls BACKWARD!

     2  The Mighty Snore
        The dragon snores in again, tugging at doors and snorting sparks. The
        gate, shut already, only rattles. The torches blaze up!

     1  The Tiptoeing Thief
        The thief tiptoes backward to the gate and picks the lock. The gate swings
        open!

    The car bumps back into the station. All around you, the dragon is asleep, the
    gate is open, the torches are lit, the crown is stolen, the prince is human
    and the moat is full.
    """
}

// The story of a ride with these scenes, on one line.
fn story_of(titles: [Str]) -> Text {
  var ride = Ride()
  for position, title in titles {
    scene = deck.scenes.first_where(each => each.title == title) else panic("no {title}")
    ride.insert(position, scene)
  }

  narrate(ride).words().list().join(" ")
}

test "a crown that was stolen and found isn't said to have been safe all along" {
  story = story_of(["The Tiptoeing Thief", "Raiding the Hoard", "The Heroic Quest"])
  expect story.contains("The crown is stolen!") and not story.contains("the whole time")
}

test "a gate that was shut at first isn't said to have been open all along" {
  story = story_of(["The Giant Moth", "The Coronation"])
  expect story.contains("the gate is shut") and not story.contains("all along")
}

expect narrate(Ride()).contains("rolls BACKWARD!\n\nThe car bumps back")

fn revealed(came_true: [Bool]) -> Text {
  names = ["Ann", "Bob", "Cy"]
  reveal_endings(List.filled_by(3, seat => Verdict {
    name: names[seat],
    ending: endings.all[seat],
    came_true: came_true[seat],
  }))
}

test "every ending is revealed, and only one that came true has its epilogue" {
  expect revealed([false, true, false]) == """
    The secret endings:
    Ann wanted The Royal Watchdog (dragon awake and crown safe).
        It was not to be.
    Bob wanted Frogs' Legs for Supper (dragon awake and prince frog).
        It came true! The dragon ties on a napkin. The prince has never hopped so
        fast.
    Cy wanted The Grand Barbecue (dragon awake and torches lit).
        It was not to be.

    Bob wins!
    """
}

expect revealed([true, true, true]).ends_with("\nAnn, Bob and Cy win!")
expect revealed([false, false, false]).contains("\nNobody's ending came true.")

// The narrator knows the castle only as the scene finds it, and not how long it has been that way.
test "of a fact that a scene finds true, the narrator says that it's so already" {
  fact = each(Fact.all)
  expect stays(fact).contains(fact.state) and stays(fact).contains("already")
}
