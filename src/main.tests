// These tests run the real main on a simulated network and clock, so a wait takes no time and a
// race can be repeated. Each connection is named after its player.
import random
import tasks
import server/scenarios { checkpoint, close, send_sigterm, wait, write_bytes }
import ./scenarios/helpers { deal, finish_game, join, receive, rejoin_line, seat_moved, send }

pub fn with_server(scenario: fn()) {
  scenarios.run(main, settings: ["--listen", "127.0.0.1:8090"], scenario)
}

// A server that sends 200 KB to whoever is connected after five seconds.
fn chatty_main() -> u8 {
  Options { listen: address } = cli.read<Options>("there-and-back") catch _ { return 2 }
  with Shared = park.new() {
    _ = listener.serve(
      address.host,
      address.port,
      connection.options,
      _ => {},
      client => connection.handle(edit client),
      connection.send_goodbye,
      background: () => {
        _ = tasks.sleep(5s)
        for _ in 0..200 {
          park.tell_everyone("x".repeat(1000))
          _ = tasks.sleep(10ms)
        }
      },
    )
  }

  0
}

test "a guest who stops reading is cut off, and holds nobody up" with scenarios {
  scenarios.run(chatty_main, settings: ["--listen", "127.0.0.1:8090"], () => {
    _ = join("Bob")
    wait(10s)
    for _ in 0..25 {
      expect send("Ann", "join castle Ann\nleave").ends_with("You leave table castle.\n")
    }

    unread = write_bytes("Bob", "", 1s)
    expect unread.bytes().ends_with("\nYou fell too far behind.\n") and unread.is_closed()
    expect join("Ann").starts_with("Ann sits down. At table castle: Ann.\n")
  })
}

test "someone who joins and leaves over and over can't cut off a slow reader" with scenarios {
  with_server(() => {
    _ = join("Bob")
    for _ in 0..25 { _ = send("Eve", "join castle Eve\nleave\n".repeat(100)) }
    expect not receive("Bob").contains("You fell too far behind.")
    expect send("Bob", "leave") == "You leave table castle.\n"
  })
}

test "someone who talks without pause can't cut off a slow reader" with scenarios {
  with_server(() => {
    _ = join("Bob")
    for _ in 0..10 { _ = flood(remarks(100)) }
    news = receive("Bob")
    expect news.contains("Eve says: x") and news.ends_with("Eve leaves. At table castle: Bob.\n")
    expect send("Bob", "leave") == "You leave table castle.\n"
  })
}

// Lines of talk, each with this many letters. 252 fill a line, and a seat may say 125 of those.
fn remarks(count: Int, size: Int = 252) -> Text { "say {"x".repeat(size)}\n".repeat(count) }

// Eve sits down, talks and leaves. Returns what she read.
fn flood(talk: Str) -> Text { send("Eve", "join castle Eve\n{talk}leave") }

fn flood_ann() {
  expect flood(remarks(125)).contains("Eve sits down. At table castle: Ann, ")
}

const floods_to_stall = 15

// Fills Ann's socket with talk, and leaves her 32 KB behind.
fn stall_ann() {
  for _ in 0..floods_to_stall { flood_ann() }
}

// Floods Ann every six seconds, which is as often as a table takes a join. Returns how many times.
fn flood_ann_for(time: Duration) -> Int {
  floods = time.seconds() / 6
  for _ in 0..floods {
    wait(6s)
    flood_ann()
  }

  floods
}

test "a player who reads nothing through a long flood misses only talk" with scenarios {
  set_time_limit(120s)
  with_server(() => {
    _ = join("Ann")
    stall_ann()
    floods = floods_to_stall + flood_ann_for(3m)

    // She may type before she has caught up.
    var news = if each(false, true) { receive("Ann") } else { "" }
    news += send("Ann", "say Back")
    expect news.count("Eve sits down.") == floods and news.count("Eve leaves.") == floods
    expect news.ends_with("Ann says: Back\n")
  })
}

test "a flood of talk doesn't cost a player who reads nothing her two minutes" with scenarios {
  set_time_limit(120s)
  with_server(() => {
    _ = send("Ann", "join castle Ann\nrobot")
    stall_ann()
    _ = flood_ann_for(1m)
    var news = send("Eve", "join castle Eve\nstart")
    if news.contains("Your turn, Eve.") { news += send("Eve", "pass") }
    wait(115s)
    expect not news.contains("Ann is away") and not news.contains("Ann isn't here")
    expect send("Eve", "skip").starts_with("Refused: Ann may think for another ")
    wait(5s)
    expect send("Eve", "skip").starts_with("\nEve skips Ann's turn.\n")
  })
}

test "a player who never reads is cut off a minute after other news passes 64 KB" with scenarios {
  set_time_limit(120s)
  with_server(() => {
    rejoin = rejoin_line(join("Ann"))
    stall_ann()
    others = ["Bea", "Cy"].map(player => rejoin_line(join(player)))
    var news = receive("Bea") + send("Bea", "start")
    while news.size < 31 << 10 {
      close("Cy")
      wait(6s)
      _ = send("Cy", others[1])
      news += receive("Bea")
    }

    expect not news.contains("Ann is away.")
    while not news.contains("Ann is away.") {
      expect news.size < 34 << 10
      close("Cy")
      wait(6s)
      _ = send("Cy", others[1])
      news += receive("Bea")
    }

    expect send("phone", rejoin).contains("Ann is back.\n")
  })
}

test "a connection that reads nothing is closed after ten minutes, once its seat has moved"
    with scenarios {
  set_time_limit(120s)
  with_server(() => {
    rejoin = rejoin_line(join("Ann"))
    stall_ann()
    _ = send("phone", rejoin)
    if each(false, true) {
      wait(9m)
      expect receive("Ann").ends_with(seat_moved)
    } else {
      wait(605s)
      expect write_bytes("Ann", "", 1s).end is :truncated
    }

    expect send("phone", "say Here") == "Ann says: Here\n"
  })
}

fn without_talk(news: Str) -> List<Text> {
  news.lines().filter(line => not line.contains(" says: ")).map(line => "{line}")
}

// Bea reads everything, so she shows what Ann should have been sent.
test "whatever is said, and however long she doesn't read, a player gets all the other news" (
  seed: u32,
) with scenarios {
  set_time_limit(120s)
  with_server(() => {
    var rng = random.new(seed)
    for player in ["Ann", "Bea"] { _ = join(player) }
    _ = receive("Ann")
    var ann_read = "", bea_read = ""
    for _ in 0..40 {
      match rng.below(8) {
        0 => ann_read += receive("Ann")
        1 => bea_read += send("Bea", "robot\ndismiss Cog")
        2..=3 => wait(Duration.from_seconds(1 << rng.below(13)), jumps: 5)
        else => _ = flood(remarks(125 - rng.below(25), size: 252 - rng.below(100)))
      }

      bea_read += receive("Bea")
    }

    ann_read += send("Ann", "leave")
    expect without_talk(ann_read) == without_talk("{bea_read}You leave table castle.\n")
  })
}

test "someone who talks without pause can't bury the game, or drown out the others" with scenarios {
  with_server(() => {
    _ = deal(["Ann", "Eve"], order: ["Ann", "Eve", "Cog"])
    for _ in 0..2 { _ = send("Eve", remarks(100)) }
    _ = receive("Ann")

    expect send("Eve", remarks(100)).count("Refused: That's too much talk. Try again in ") == 100
    expect send("Ann", "say Thank you") == "Ann says: Thank you\n"
    expect finish_game(["Ann", "Eve"]).contains("The secret endings:")
  })
}

test "a shutdown says goodbye, and doesn't wait for players" with scenarios {
  with_server(() => {
    _ = join("Ann")
    since = checkpoint()
    send_sigterm()
    expect since.exit_codes() == [0]
    expect checkpoint().at - since.at < 3000
    expect receive("Ann") == "The park is closing. Goodbye!\n"
  })
}

test "a bad option exits with 2 and a port in use with 1, and each says why" with scenarios {
  with_server(() => {
    (arguments, exit_code, why) = each(
      ("", 2, "--listen"),
      ("--listen nonsense", 2, "--listen"),
      ("--listen 127.0.0.1:8090", 1, "in use"),
    )

    ended = scenarios.run_command(arguments)
    expect ended.exit_code == exit_code and ended.stdout == "" and ended.stderr.contains(why)
  })
}
