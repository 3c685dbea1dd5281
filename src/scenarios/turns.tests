// Dealing a game, and taking its turns.
import tasks
import server/scenarios { close, wait }
import ../main { with_server }
import ./helpers { Deal, between, deal, join, no_game, receive, send, take_turn }

with scenarios

test "everyone sees the same ride, and has a different ending" {
  with_server(() => {
    players = deal().order
    expect players.sorted() == ["Ann", "Bob", "Cy"]
    for player in players {
      expect send(player, "ride").ends_with("Round 1 of 4: {players[0]} to play.\n")
    }

    titles = players.map(player => between(send(player, "hand"), "Your secret ending: ", " ("))
    expect Set.of(titles).size == 3
  })
}

test "when everyone starts at once, one game is dealt" {
  with_server(() => {
    players = ["Ann", "Bob", "Cy"]
    for player in players { _ = join(player) }
    replies = simulate(
      only: [],
      () => tasks.map(players, player => send(player, "start") + receive(player)),
    )
    expect replies.all(reply => reply.count(" deals.") == 1 and reply.count("Your hand") == 1)
    expect replies.count(reply => reply.contains("The game has already started.")) == 2
  })
}

test "a game runs to its story, and the table can play again" {
  with_server(() => {
    players = deal().order
    titles = players.map(player => between(send(player, "hand"), "Your secret ending: ", " ("))
    var last = ""
    for turn in 0..12 {
      last = take_turn(players[turn % 3])
      expect not last.contains("Refused")
    }

    story = between(last, "Hold tight!", "Type start to play again.")
    for seat, player in players { expect story.contains("{player} wanted {titles[seat]} (") }
    expect receive(players[0]).contains(story) and receive(players[1]).contains(story)
    expect send("Ann", "pass") == no_game

    _ = join("Di")
    expect send("Di", "ride").contains(story.trim())
    expect send("Di", "start").contains("Round 1 of 3:")
  })
}

test "a turn that's sent twice, while others push in, is taken once" {
  with_server(() => {
    players = deal().order
    lines = ["pass\npass", "play a 9", "pass"]
    replies = simulate(only: [], () => tasks.map_index(3, seat => send(players[seat], lines[seat])))
    expect replies[0].count("passes") == 1
    expect replies[0].ends_with("Refused: It isn't your turn.\n")
    expect send(players[0], "ride").ends_with("Round 1 of 4: {players[1]} to play.\n")
  })
}

test "out of turn, a bad card is refused first, and only try looks at the place" {
  with_server(() => {
    _ = deal(["Ann", "Bea"], order: ["Ann", "Bea", "Cog"])
    expect send("Bea", "play f 1")
      == "Refused: Give a card from a to e and a place in the ride, as in: play b 1\n"
    expect send("Bea", "play a 99") == "Refused: It isn't your turn.\n"
    expect send("Bea", "try a 99") == "Refused: That place is past the end of the ride.\n"
  })
}

// Skipping.

test "a slow player can be skipped after two minutes of their own turn" {
  with_server(() => {
    [first, second, third] = deal().order else panic("three play")
    wait(110s)
    expect send(third, "skip").starts_with("Refused: {first} may think for another ")
    expect send(first, "skip") == "Refused: It's your own turn. Type pass to give it up.\n"
    wait(10s)
    expect send(third, "skip").contains("{third} skips {first}'s turn.")
    expect send(third, "skip") == "Refused: {second} may think for another 120 seconds.\n"
  })
}

test "nothing that a slow player types wins more time" {
  with_server(() => {
    Deal { order, rejoins, .. } = deal()
    slow = order[0]
    other = if slow == "Ann" { "Bob" } else { "Ann" }
    wait(100s)
    for line in [
      "hand", "ride", "try a 1", "play a 9", "skip", "start", "help", "say Wait", "quit",
    ] {
      _ = send(slow, line)
    }

    for device in ["phone", "laptop"] { expect send(device, rejoins[slow]).contains("Your turn") }
    _ = receive(other)
    expect send(other, "skip").starts_with("Refused: {slow} may think for another ")
    wait(20s)
    expect send(other, "skip").contains("{other} skips {slow}'s turn.")
  })
}

test "one player can finish a game whose others are cut off or have quit" {
  with_server(() => {
    [first, second, third] = deal().order else panic("three play")
    close(first)
    _ = send(third, "quit")
    var last = ""
    for _ in 0..4 {
      expect send(second, "skip").contains("Your turn, {second}.")
      expect take_turn(second).ends_with("{third} isn't here. Type skip to move on.\n")
      last = send(second, "skip")
    }

    expect last.count(" wanted ") == 3
    expect join(first).contains("At table castle: {second}, {first}.\n")
  })
}

test "two who skip an absent player at once skip only that turn" {
  with_server(() => {
    [first, second, third] = deal().order else panic("three play")
    close(first)
    wait(1s)
    _ = simulate(only: [], () => tasks.map([second, third], player => send(player, "skip")))
    expect send(third, "ride").ends_with("Round 1 of 4: {second} to play.\n")
  })
}
