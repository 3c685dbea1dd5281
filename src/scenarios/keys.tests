// What a key brings: a seat, a story or both.
import codec
import tasks
import server/scenarios { close, wait }
import ../main { with_server }
import ./helpers {
  Deal, between, connect, deal, finish_game, first_move, game_over, join, not_seated, prompt,
  receive, rejoin_line, seat_moved, send, table_is_playing, take_turn, wrong_key,
}

with scenarios

// Seats.

test "a key is new at each sitting, and is sent only to its owner" {
  with_server(() => {
    _ = join("Bob")
    keys = List.filled_by(20, _ => {
      key = between(join("Ann"), "rejoin castle ", "\n")
      _ = send("Ann", "leave")
      key
    })

    expect keys.all(key => codec.from_hex(key)?.size == 16)
    for at in 0..32 { expect Set.of(keys.map(key => key[at])).size > 4 }
    news = "Ann sits down. At table castle: Bob, Ann.\nAnn leaves. At table castle: Bob.\n"
    expect receive("Bob") == news.repeat(20)
  })
}

test "only a seat's key brings back its cards" {
  with_server(() => {
    Deal { rejoins, heard, .. } = deal()
    rejoin = rejoins["Ann"]
    hand = send("Ann", "hand")
    close("Ann")
    expect join("Ann").ends_with(table_is_playing)
    for wrong in [rejoin[..rejoin.size - 1], rejoin + "0", rejoin.replace("castle", "tower")] {
      expect send("Ann", wrong) == wrong_key
    }

    expect send("Ann", rejoin).ends_with(hand)
    seen = heard["Bob"] + receive("Bob")
    expect seen.contains("Ann is away.") and seen.ends_with("Ann is back.\n")
    expect not seen.contains(rejoin)

    _ = send("Ann", "leave")
    expect send("Ann", rejoin) == wrong_key
  })
}

test "case matters in a key, but not in the rest of a rejoin" {
  with_server(() => {
    key = between(send("Ed", "join tower Ed"), "rejoin tower ", "\n")
    expect key.upper_ascii() != key
    connect("phone")
    expect send("phone", "rejoin tower {key.upper_ascii()}") == wrong_key
    expect send("phone", "REJOIN TOWER {key}") == "Ed is back.\n"
  })
}

test "a key at a table that has never had a game brings only its seat" {
  with_server(() => {
    rejoin = rejoin_line(join("Di"))
    _ = join("Ed")
    _ = receive("Di")
    connect("phone")
    expect send("phone", rejoin) == "Di is back.\n"
    expect receive("Ed") == "Di is back.\n"
    expect receive("Di") == seat_moved
  })
}

test "a player who comes back is shown the ride, and then their hand" {
  with_server(() => {
    rejoin = deal().rejoins["Ann"]
    while not send("Ann", "ride").contains("\n 2  ") {
      _ = receive("Bob")
      _ = take_turn(between(send("Bob", "ride"), " of 4: ", " to play."))
    }

    ride = send("Ann", "ride")
    hand = send("Ann", "hand")
    close("Ann")
    connect("Ann")
    expect send("Ann", rejoin) == "Ann is back.\n\n{ride}\n{hand}"
  })
}

test "of several connections with one key, just one ends up in the seat" {
  with_server(() => {
    rejoin = deal().rejoins["Ann"]
    _ = simulate(only: [], () => tasks.map(["phone", "laptop"], device => send(device, rejoin)))
    expect receive("Ann") == seat_moved
    hands = ["Ann", "phone", "laptop"].map(device => {
      _ = receive(device)
      send(device, "hand")
    })

    expect hands.count(hand => hand.starts_with("Your hand")) == 1

    _ = receive("Bob")
    close("Ann")
    expect receive("Bob") == ""
  })
}

// Stories between games, or without a seat.

test "a player who was cut off gets the story for 30 minutes, after the rest have gone" {
  with_server(() => {
    rejoin = deal().rejoins["Ann"]
    close("Ann")
    story = finish_game(["Bob", "Cy"])
    for player in ["Bob", "Cy"] { _ = send(player, "quit") }
    wait(29m, jumps: 5)
    connect("Ann")
    for _ in 0..10 { expect send("Ann", rejoin) == "{story}\n{game_over}" }
    expect send("Ann", "hand") == not_seated
    wait(1m)
    expect send("Ann", rejoin) == wrong_key
  })
}

test "an old key gets its own game's story, and nothing of the next" {
  with_server(() => {
    rejoin = deal(["Di", "Ann", "Bob", "Cy"]).rejoins["Ann"]
    close("Ann")
    others = ["Bob", "Cy", "Di"]
    story = finish_game(others)
    expect send("Bob", "start").contains("Bob deals.")
    for player in others { _ = receive(player) }
    connect("Ann")
    expect send("Ann", rejoin) == "{story}\n{game_over}"
    for player in others { expect receive(player) == "" }

    expect finish_game(others) != story
    expect send("Ann", rejoin) == "{story}\n{game_over}"
  })
}

test "a player who takes their seat back after the end is shown the story" {
  with_server(() => {
    rejoin = deal().rejoins["Ann"]
    story = finish_game(["Ann", "Bob", "Cy"])
    connect("phone")
    expect send("phone", rejoin) == "Ann is back.\n\n{story}"
    expect receive("Ann") == seat_moved
    for player in ["Bob", "Cy"] { expect receive(player) == "Ann is back.\n" }
  })
}

test "someone who sits down after a game gets its story by their key, until they leave" {
  with_server(() => {
    _ = deal(["Ann"])
    story = finish_game(["Ann"])
    rejoin = rejoin_line(join("Cy"))
    expect send("Cy", "ride") == story
    connect("phone")
    expect send("phone", rejoin) == "Cy is back.\n\n{story}"
    _ = send("phone", "leave")
    expect send("phone", rejoin) == wrong_key
  })
}

test "a key that's typed as the last turn is taken gets the story once" {
  with_server(() => {
    Deal { order, rejoins, .. } = deal()
    for turn in 0..11 { _ = take_turn(order[turn % 3]) }
    close(order[0])
    wait(1s)
    (reply, _) = simulate(
      only: [],
      () => tasks.all(
        () => send("phone", rejoins[order[0]]) + receive("phone"),
        () => send(order[2], "pass"),
      ),
    )

    expect reply.count("The secret endings:") == 1
  })
}

test "a player who left before the end doesn't get the story" {
  with_server(() => {
    rejoin = deal().rejoins["Ann"]
    _ = send("Ann", "leave")
    _ = finish_game(["Bob", "Cy"])
    expect send("Ann", rejoin) == wrong_key
  })
}

// Stories in a new game.

// What a key brings first, if its player may have missed this story.
fn recap(story: Str) -> Text {
  "\nYour last game ended like this:\n\n{story}\nA new game has begun.\n"
}

test "a key that was dealt into a new game brings the last story, until its player moves" {
  with_server(() => {
    rejoins = deal(["Ann", "Bea"], order: ["Ann", "Bea", "Cog"]).rejoins
    story = finish_game(["Bea", "Ann"])
    if send("Bea", "start").contains("Your turn, Bea.") { _ = send("Bea", "pass") }
    connect("phone")
    shown = send("phone", rejoins["Ann"])
    expect shown == "Ann is back.\n{recap(story)}{prompt("phone")}"
    expect receive("Bea") == "Ann is back.\n"

    // Neither a refused play nor being skipped counts as a move.
    expect send("phone", "play a 9").starts_with("Refused: ")
    close("phone")
    wait(1s)
    expect send("Bea", "skip").contains("Bea skips Ann's turn.")
    _ = send("Bea", "pass")
    connect("phone")
    again = send("phone", rejoins["Ann"])
    expect again == "Ann is back.\n{recap(story)}{prompt("phone")}"

    move = each("pass", first_move(send("phone", "hand")))
    expect not send("phone", move).contains("Refused")
    connect("laptop")
    moved = send("laptop", rejoins["Ann"])
    expect moved == "Ann is back.\n{prompt("laptop")}"
  })
}

test "a key in a new game brings no story that it wasn't in, or that's 30 minutes old" {
  with_server(() => {
    rejoins = deal(["Ann", "Bea"], order: ["Ann", "Bea", "Cog"]).rejoins
    story = finish_game(["Ann", "Bea"])
    newcomer = rejoin_line(join("Cy"))
    _ = send("Bea", "start")
    connect("tablet")
    shown = send("tablet", newcomer)
    expect shown == "Cy is back.\n{prompt("tablet")}"

    wait(29m, jumps: 5)
    expect send("phone", rejoins["Ann"]).contains(recap(story))
    wait(1m)
    connect("laptop")
    late = send("laptop", rejoins["Ann"])
    expect late == "Ann is back.\n{prompt("laptop")}"
  })
}

test "a key in a third game brings the second's story, and not the first's" {
  with_server(() => {
    rejoins = deal(["Ann", "Bea"], order: ["Ann", "Bea", "Cog"]).rejoins
    first = finish_game(["Ann", "Bea"])
    _ = send("Bea", "start")
    second = finish_game(["Ann", "Bea"])
    expect second != first
    _ = send("Bea", "start")
    connect("phone")
    shown = send("phone", rejoins["Ann"])
    expect shown == "Ann is back.\n{recap(second)}{prompt("phone")}"
  })
}

test "a key whose seat is in a new game gets that game, until it gives the seat up" {
  with_server(() => {
    rejoin = deal().rejoins["Ann"]
    story = finish_game(["Ann", "Bob", "Cy"])
    _ = send("Bob", "start")
    connect("phone")
    shown = send("phone", rejoin)
    expect shown == "Ann is back.\n{recap(story)}{prompt("phone")}"

    _ = send("phone", "leave")
    expect finish_game(["Bob", "Cy"]) != story
    expect send("phone", rejoin) == "{story}\n{game_over}"

    _ = send("phone", "join castle Ann")
    expect send("phone", rejoin) == "Refused: You're already at a table. Type leave first.\n"
  })
}
