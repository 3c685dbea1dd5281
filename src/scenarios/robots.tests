// The computer players.
import tasks
import server/scenarios { close, wait }
import ../main { with_server }
import ./helpers {
  Deal, between, connect, deal, game_over, held_for, join, may_start, not_seated, order_of_play,
  prompt, receive, send, table_is_full, table_is_playing, take_turn, too_few, wrong_key,
}

with scenarios

// Seating them.

test "a robot takes the first free name, and sits down as a person does" {
  with_server(() => {
    expect send("Ann", "robot").ends_with(not_seated)
    _ = join("Ann")
    expect send("Ann", "start") == too_few("Ann")
    _ = join("cog")
    _ = receive("Ann")
    news = "Dynamo (robot) sits down. At table castle: Ann, cog, Dynamo (robot).\n{may_start}"
    expect send("Ann", "robot") == news and receive("cog") == news

    for name in ["Gizmo", "Ratchet", "Sprocket"] {
      expect send("Ann", "robot").starts_with("{name} (robot) sits down.")
    }

    expect send("Ann", "robot") == table_is_full
    expect not send("Ann", "start").contains("(robot)")
    expect send("Ann", "robot") == table_is_playing
  })
}

test "only a robot can be dismissed, and only between games" {
  with_server(() => {
    for player in ["Ann", "cog"] { _ = join(player) }
    _ = send("Ann", "robot")
    _ = receive("cog")
    for name in ["cog", "Ann", "GIZMO"] {
      expect send("Ann", "dismiss {name}") == "Refused: No robot at this table is called {name}.\n"
    }

    news = "Dynamo (robot) leaves. At table castle: Ann, cog.\n"
    expect send("Ann", "dismiss DYNAMO") == news and receive("cog") == news

    _ = send("Ann", "robot\nstart")
    for name in ["Dynamo", "Gizmo"] { expect send("Ann", "dismiss {name}") == table_is_playing }
  })
}

test "a robot gives up its seat to a person, unless the join is refused" {
  with_server(() => {
    _ = join("Ann")
    expect send("Ann", "robot\n".repeat(5)).count("(robot) sits down.") == 5
    expect send("Ann", "robot") == table_is_full
    for name in ["gizmo", "Sprocket"] {
      expect join(name).ends_with("Refused: Someone at that table is already called {name}.\n")
    }

    expect receive("Ann") == ""
    seated = "At table castle: Ann, Cog (robot), Dynamo (robot), Gizmo (robot), Ratchet (robot)"
    connect("Bea")
    expect join("Bea").starts_with("Bea sits down. {seated}, Bea.\nIf you're cut off")
    expect receive("Ann")
      == "Sprocket (robot) leaves. {seated}.\nBea sits down. {seated}, Bea.\n{may_start}"

    // The newest robot needn't be the last player, or have the last name.
    _ = send("Ann", "dismiss Cog\nrobot")
    for player in ["Cy", "Ed"] { _ = join(player) }
    expect send("Ann", "")
        .lines()
        .filter(line => line.contains(" leaves."))
        .map(line => line.cut(' ').0)
      == ["Cog", "Ratchet"]

    for player in ["Ann", "Bea", "Cy", "Ed"] { _ = send(player, "quit") }
    expect join("Di").contains("Di sits down. At table castle: Di.\n")
  })
}

test "of six who join at once, five get a seat, however many robots are asked for" {
  with_server(() => {
    _ = join("Ann")
    replies = simulate(only: [], () => tasks.map_index(7, i => {
      if i == 6 { send("Ann", "robot\n".repeat(8)) } else { join("p{i}") }
    }))

    expect replies[..6].count(reply => reply.contains("rejoin castle")) == 5
    expect replies[..6].count(reply => reply.ends_with(table_is_full)) == 1
    order = order_of_play(send("Ann", "start"))
    expect order.count(name => name.starts_with("p")) == 5 and order.has("Ann")
  })
}

test "help and rules tell a newcomer how to play alone" {
  with_server(() => {
    advice = between(send("Ann", each("help", "rules")), "To play alone", ".")
    expect ["join", "robot twice", "start"].all(step => advice.contains(step))
    expect send("Ann", "join castle Ann\nrobot\nrobot\nstart").contains("Your turn, Ann.")
  })
}

test "robots keep no table open" {
  with_server(() => {
    _ = join("Ann")
    expect send("Ann", "robot") == "Cog (robot) sits down. At table castle: Ann, Cog (robot).\n"
    _ = send("Ann", "robot")
    is_playing = each(false, true)
    if is_playing { _ = send("Ann", "start") }
    _ = send("Ann", if is_playing { "leave" } else { each("leave", "quit") })
    expect join("Di").contains("Di sits down. At table castle: Di.\n")
  })
}

// Their turns.

// The reply has to begin with one move for each of these players. Returns what follows those.
fn after_moves(reply: Str, movers: [Str]) -> Text {
  var rest: Text = reply
  for name in movers {
    (line, after) = rest.trim_prefix("\n").cut('\n')
    expect line == "{name} passes, and takes a new hand." or line.starts_with("{name} inserts ")
    rest = after else panic("something follows {line}")
  }

  rest
}

test "one person plays a whole game with two robots, and then another" {
  with_server(() => {
    Deal { rejoins, heard, .. } = deal(["Ann"], order: ["Cog", "Ann", "Dynamo"])
    moves = heard["Ann"].cut_text(
      "{may_start}\nAnn deals. The order of play is Cog, Ann, Dynamo.\n"
    ).1 else panic("the deal is announced")
    expect after_moves(moves, ["Cog"]) == prompt("Ann")
    expect moves.contains("Round 1 of 4: Ann to play.")

    shown = after_moves(send("Ann", "pass"), ["Ann", "Dynamo", "Cog"])
    expect shown == prompt("Ann") and shown.contains("Round 2 of 4: Ann to play.")

    close("Ann")
    wait(10m)
    expect join("Di").ends_with(held_for("20 minutes"))
    connect("Ann")
    expect send("Ann", rejoins["Ann"]) == "Ann is back.\n{shown}"

    for _ in 0..2 {
      expect after_moves(take_turn("Ann"), ["Ann", "Dynamo", "Cog"]) == prompt("Ann")
    }

    story = after_moves(take_turn("Ann"), ["Ann", "Dynamo"])
    expect story == "\n{send("Ann", "ride")}\nType start to play again.\n"
    for name in ["Cog", "Ann", "Dynamo"] { expect story.count("\n{name} wanted ") == 1 }

    expect order_of_play(send("Ann", "start")).sorted() == ["Ann", "Cog", "Dynamo"]
  })
}

test "a robot never skips someone who's cut off" {
  with_server(() => {
    _ = deal(["Ann", "Bea"], order: ["Ann", "Cog", "Bea"])
    close("Bea")
    wait(1s)
    _ = receive("Ann")
    shown = after_moves(send("Ann", "pass"), ["Ann", "Cog"])
    expect shown == "\n{send("Ann", "ride")}Bea isn't here. Type skip to move on.\n"
    wait(1h)
    expect send("Ann", "skip") == "\nAnn skips Bea's turn.\n{prompt("Ann")}"
  })
}

test "a robot moves after a skip" {
  with_server(() => {
    _ = deal(["Ann", "Cy"], order: ["Cy", "Cog", "Ann"])
    wait(2m)
    reply = send("Ann", "skip").trim_prefix("\nAnn skips Cy's turn.\n")
    expect after_moves(reply, ["Cog"]) == prompt("Ann")
  })
}

// Standing in for a player who leaves.

const stands_in = "leaves the game. A robot plays on for them.\n"

test "a robot plays on for a player who leaves, until the game ends" {
  with_server(() => {
    rejoins = deal(["Ann", "Bea", "Cy"], order: ["Ann", "Bea", "Cy"]).rejoins
    ending = between(send("Bea", "hand"), "Your secret ending: ", "\n")
    expect send("Bea", "leave") == "You leave table castle.\n"
    for player in ["Ann", "Cy"] { expect receive(player) == "Bea {stands_in}" }
    expect send("Bea", rejoins["Bea"]) == wrong_key

    close("Cy")
    connect("Cy")
    expect send("Cy", rejoins["Cy"]) == "Cy is back.\n{prompt("Cy")}"

    var last = ""
    for _ in 0..4 {
      _ = take_turn("Ann")
      expect after_moves(receive("Cy"), ["Ann", "Bea"]) == prompt("Cy")
      last = take_turn("Cy")
    }

    expect last.contains("\nBea wanted {ending}\n")
    expect send("Cy", "start") == too_few("Ann, Cy")
    expect send("Bea", rejoins["Bea"]) == wrong_key
  })
}

test "a stand-in moves at once, and only its move restarts the two minutes" {
  with_server(() => {
    [first, second, third, fourth] = deal(["Ann", "Bob", "Cy", "Di"]).order else panic("four play")
    wait(100s)
    _ = receive(fourth)
    _ = send(first, "leave")
    shown = after_moves(receive(fourth).trim_prefix("{first} {stands_in}"), [first])
    expect shown == "\n{send(fourth, "ride")}" and shown.ends_with("{second} to play.\n")

    wait(100s)
    _ = send(third, "leave")
    expect send(fourth, "skip").starts_with("{third} {stands_in}Refused: {second} may think")
    wait(20s)
    reply = send(fourth, "skip").trim_prefix("\n{fourth} skips {second}'s turn.\n")
    expect after_moves(reply, [third]) == prompt(fourth)
  })
}

test "a stand-in can end the game, and those who are cut off get its story" {
  with_server(() => {
    rejoins = deal(["Ann", "Bea", "Cy"], order: ["Ann", "Bea", "Cy"]).rejoins
    for turn in 0..11 { _ = take_turn(["Ann", "Bea", "Cy"][turn % 3]) }
    for player in ["Ann", "Bea"] { close(player) }
    wait(1s)
    _ = receive("Cy")
    expect send("Cy", "leave") == "You leave table castle.\n"

    for player in ["Ann", "Bea"] { connect(player) }
    story = send("Ann", rejoins["Ann"])
    expect story.starts_with("Hold tight!") and story.ends_with(game_over)
    for name in ["Ann", "Bea", "Cy"] { expect story.count("\n{name} wanted ") == 1 }
    expect send("Bea", rejoins["Bea"]) == story
    expect send("Cy", rejoins["Cy"]) == wrong_key
    expect join("Di").contains("Di sits down. At table castle: Di.\n")
  })
}

test "a stand-in plays on for a table whose other people are all cut off" {
  with_server(() => {
    rejoins = deal(["Ann", "Bea"], order: ["Bea", "Cog", "Ann"]).rejoins
    close("Ann")
    wait(1s)
    _ = send("Bea", "leave")
    expect join("Di").ends_with(held_for("30 minutes"))
    connect("Ann")
    shown = send("Ann", rejoins["Ann"])
    expect shown == "Ann is back.\n{prompt("Ann")}" and shown.contains("Round 1 of 4: Ann to play.")
  })
}

test "a leave and a skip at once take the turn just once" {
  with_server(() => {
    _ = deal(["Ann", "Bea", "Cy"], order: ["Bea", "Ann", "Cy"])
    wait(2m)
    lines = [("Bea", "leave"), ("Cy", "skip")]
    _ = simulate(only: [], () => tasks.map(lines, ((player, line)) => send(player, line)))
    news = receive("Ann")
    expect news.count("Round 1 of 4: Ann to play.") == 1 and news.count("Round ") == 1
  })
}
