import ./deck
import ./endings

expect ranges([]) == "none"
expect ranges([1, 2, 3, 5, 7, 8]) == "1-3,5,7-8"

test "the board has each scene, and the castle at three moments" {
  var ride = Ride()
  ride.insert(0, deck.scenes[0])
  ride.insert(1, deck.scenes[1])
  expect board(ride) == """
    The ride                 Needs          Going out      Rolling back
     1  The Tiptoeing Thief  dragon asleep  crown stolen   gate open
     2  The Mighty Snore     dragon asleep  torches out    gate shut
                                                           torches lit

                  dragon   gate     torches  crown    prince   moat
    At first      asleep   shut     lit      safe     human    full
    At the stall  asleep   shut     out      stolen   human    full
    At the end    asleep   open     lit      stolen   human    full
    """
}

test "a hand says where each card fits, and what the ending lacks" {
  game = Game.deal(["Ann", "Bob", "Cy"], deck.scenes, endings.all)
  expect hand(game.secrets_of(0), game.ride) == """
    Your hand                Needs          Going out      Rolling back   Fits at
     a  The Tiptoeing Thief  dragon asleep  crown stolen   gate open      1
     b  The Mighty Snore     dragon asleep  torches out    gate shut      1
                                                           torches lit
     c  The Sleepwalker      dragon asleep  moat dry       prince frog    1
     d  Raiding the Hoard    dragon asleep  crown safe     prince human   1
     e  Dragon Hiccups       dragon awake   torches lit    gate open      none
                                            moat dry

    Your secret ending: The Royal Watchdog (dragon awake and crown safe).
    On this ride, it lacks dragon awake.
    """
}

test "every title fits its column" { expect deck.scenes.all(scene => scene.title.size <= 19) }
