// These tests run the real main on a simulated network and clock, so a wait takes no time and a
// race can be repeated. Each connection is named after its player.
import tasks
import server/scenarios { checkpoint, close, send_sigterm, wait, write_bytes }

fn with_server(scenario: fn()) {
  scenarios.run(main, settings: ["--listen", "127.0.0.1:8090"], scenario)
}

// Sends a line on the named connection, which stays open, and returns what arrives.
fn send(player: Str, line: Str) -> Text { write_bytes(player, "{line}\n", 1s).bytes().utf8_lossy() }

fn receive(player: Str) -> Text { write_bytes(player, "", 1s).bytes().utf8_lossy() }

fn join(player: Str) -> Text { send(player, "join castle {player}") }

test "players see who comes and goes at their own table" with scenarios {
  with_server(() => {
    expect receive("Ann").starts_with("Welcome to There and Back Story!\n")
    expect join("Ann").starts_with("Ann sits down. At table castle: Ann.\n")
    _ = join("Bob")
    _ = join("Cy")
    _ = send("Di", "join tower Di")
    expect receive("Ann").contains("Bob sits down. At table castle: Ann, Bob.\n")

    expect send("Bob", "leave").ends_with("You leave table castle.\n")
    close("Cy")
    wait(1s)
    expect receive("Ann")
      == "Bob leaves. At table castle: Ann, Cy.\nCy leaves. At table castle: Ann.\n"
    expect receive("Di") == ""
  })
}

test "a guest has one seat, and a name has one owner" with scenarios {
  with_server(() => {
    expect send("Ann", "leave").ends_with("Refused: You aren't at a table. Type join TABLE NAME.\n")
    _ = join("Ann")
    expect send("Ann", "join tower Ann")
      == "Refused: You're already at a table. Type leave first.\n"
    expect join("ANN").ends_with("Refused: Someone at that table is already called ANN.\n")
  })
}

test "of seven who join at once, six get a seat" with scenarios {
  with_server(() => {
    replies = simulate(only: [], () => tasks.map_index(7, i => join("p{i}")))
    expect replies.count(reply => reply.contains("sits down")) == 6
    expect replies.count(reply => reply.ends_with("Refused: That table is full.\n")) == 1
  })
}

test "a slip of the keyboard doesn't end the connection, but quit does" with scenarios {
  with_server(() => {
    _ = join("Ann")
    expect send("Ann", "") == ""
    expect send("Ann", "hlep") == "Refused: That isn't a command. Type help for the list.\n"
    expect send("Ann", "x".repeat(5000)) == "Refused: That line is too long.\n"
    expect send("Ann", "help\r").starts_with("Commands:\n")

    reply = write_bytes("Ann", "quit\n", 1s)
    expect reply.bytes() == "Goodbye!\n" and reply.is_closed()
  })
}

test "a web page can't take a seat" with scenarios {
  with_server(() => {
    _ = join("Ann")
    expect write_bytes("page", "POST / HTTP/1.1\r\n\r\njoin castle Eve\n", 1s).is_closed()
    expect receive("Ann") == ""
  })
}

test "only a guest without a seat is dropped for being quiet" with scenarios {
  with_server(() => {
    _ = join("Ann")
    _ = receive("Bob")
    wait(11m)
    expect receive("Bob") == "You've been quiet for a while. Goodbye!\n"
    expect send("Ann", "leave") == "You leave table castle.\n"
  })
}

test "a shutdown says goodbye, and doesn't wait for players" with scenarios {
  with_server(() => {
    _ = join("Ann")
    since = checkpoint()
    send_sigterm()
    expect since.exit_codes() == [0]
    expect checkpoint().at - since.at < 3000
    expect receive("Ann") == "The park is closing. Goodbye!\n"
  })
}
