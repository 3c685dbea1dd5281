// Joining and leaving a table, and how long a game holds it.
import tasks
import server/scenarios { close, wait }
import ../main { with_server }
import ./helpers {
  connect, deal, held_for, join, may_start, no_game, not_seated, receive, send, table_is_full,
  table_is_playing, too_few,
}

with scenarios

test "players see who comes and goes at their own table" {
  with_server(() => {
    expect receive("Ann").starts_with("Welcome to There and Back Story!\n")
    expect join("Ann").starts_with("Ann sits down. At table castle: Ann.\n")
    _ = join("Bob")
    _ = join("Cy")
    _ = send("Di", "join tower Di")
    expect receive("Ann").contains("Bob sits down. At table castle: Ann, Bob.\n")

    expect send("Bob", "leave").ends_with("You leave table castle.\n")
    close("Cy")
    wait(1s)
    expect receive("Ann")
      == "Bob leaves. At table castle: Ann, Cy.\nCy leaves. At table castle: Ann.\n"
    expect receive("Di") == ""
  })
}

test "a guest has one seat, and a name has one owner" {
  with_server(() => {
    expect send("Ann", "leave").ends_with(not_seated)
    _ = join("Ann")
    expect send("Ann", "join tower Ann")
      == "Refused: You're already at a table. Type leave first.\n"
    expect join("ANN").ends_with("Refused: Someone at that table is already called ANN.\n")
  })
}

test "of seven who join at once, six get a seat" {
  with_server(() => {
    replies = simulate(only: [], () => tasks.map_index(7, i => join("p{i}")))
    expect replies.count(reply => reply.contains("sits down")) == 6
    expect replies.count(reply => reply.ends_with(table_is_full)) == 1
  })
}

test "a game needs three players, and closes the table to others" {
  with_server(() => {
    _ = join("Ann")
    _ = join("Bob")
    expect send("Bob", "start") == too_few("Ann, Bob")
    expect send("Bob", "hand") == no_game
    expect join("Cy").ends_with(may_start)
    expect send("Cy", "start").contains("Cy deals.")
    expect send("Cy", "start") == "Refused: The game has already started.\n"
    expect join("Di").ends_with(table_is_playing)
  })
}

test "a full table or a game is refused before a name that's taken" {
  with_server(() => {
    for player in ["Ann", "Bob", "Cy", "Di", "Ed", "Flo"] { _ = join(player) }
    connect("late")
    expect send("late", "join castle Ann") == table_is_full
    _ = send("Ann", "start")
    expect send("late", "join castle Ann") == table_is_playing
  })
}

test "a table is free as soon as everyone has left its game for good" {
  with_server(() => {
    for player in deal().order { _ = send(player, "leave") }
    expect join("Di").contains("At table castle: Di.\n")
  })
}

// Deserted games.

test "friends who are kept out by a deserted game are told what to do, and for how long" {
  with_server(() => {
    rejoins = deal(["Ann", "Bea"], order: ["Ann", "Bea", "Cog"]).rejoins
    close("Ann")
    for player in ["Ann", "Di"] { connect(player) }
    expect join("Di") == table_is_playing

    _ = send("Bea", "leave")
    expect join("Bea") == held_for("30 minutes")
    if each(false, true) {
      expect send("Ann", rejoins["Ann"]).starts_with("Ann is back.\n")
      expect join("Bea") == table_is_playing
    } else {
      wait(28m + 30s, jumps: 5)
      expect join("Ed").ends_with(held_for("2 minutes"))
      wait(30s)
      expect join("Ed") == held_for("1 minute")
      wait(1m)
      expect join("Ed").starts_with("Ed sits down. At table castle: Ed.\n")
    }
  })
}

test "a game outlasts the loss of every connection, and then gives up its table" {
  with_server(() => {
    rejoin = deal().rejoins["Ann"]
    for player in ["Ann", "Bob", "Cy"] { close(player) }
    wait(29m, jumps: 5)
    expect join("Di").ends_with(held_for("1 minute"))
    expect send("Ann", rejoin).contains("Your hand")

    wait(2m, jumps: 5)
    expect join("Di") == table_is_playing
    close("Ann")
    wait(31m, jumps: 5)
    expect join("Ed").contains("At table castle: Ed.\n")
  })
}

test "a deserted game that nobody else wants is still there after two hours" {
  with_server(() => {
    rejoin = deal().rejoins["Ann"]
    hand = send("Ann", "hand")
    for player in ["Ann", "Bob", "Cy"] { close(player) }
    wait(2h, jumps: 5)
    expect send("Ann", rejoin).contains("Ann is back.\n")
    expect send("Ann", "hand") == hand
  })
}
