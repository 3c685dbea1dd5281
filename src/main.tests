// These tests run the real main on a simulated network and clock, so a wait takes no time and a
// race can be repeated. Each connection is named after its player.
import random
import tasks
import server/scenarios { checkpoint, close, send_sigterm, wait, write_bytes }
import ./scenarios/helpers {
  connect, deal, finish_game, gather_guests, join, no_command, no_game, not_seated, prompt, receive,
  rejoin_line, seat_moved, send, send_bytes, too_long,
}

pub fn with_server(scenario: fn()) {
  scenarios.run(main, settings: ["--listen", "127.0.0.1:8090"], scenario)
}

test "what's said is shown at the speaker's table, and nowhere else" with scenarios {
  with_server(() => {
    gather_guests()
    line = "Ann says: Ready when you are\n"
    expect send("Ann", "say Ready when you are") == line and receive("Bea") == line
    expect receive("Cy") == "" and receive("Di") == ""

    reply = "Bea says: Olé,  DRAGON time!\n"
    expect send("Bea", "SAY   Olé,  DRAGON\ttime! ") == reply and receive("Ann") == reply
    expect send("Cy", "say quit\r") == "Cy says: quit\n" and receive("Ann") == ""
    expect send("Di", "help").contains("\n  say TEXT  ")
  })
}

test "only the speaker sees that talk is refused" with scenarios {
  with_server(() => {
    gather_guests()
    not_plain = "Refused: Say it in plain text.\n"
    for player in ["Ann", "Di"] {
      expect send(player, "say   ") == "Refused: Type say TEXT, as in: say Mind the dragon!\n"
      expect send(player, "say hi\u{1b}[2J") == not_plain
      expect send_bytes(player, concat(["say ", [0xff], "\n"])) == not_plain
    }

    expect send("Di", "say hello") == not_seated
    for player in ["Ann", "Bea", "Cy"] { expect receive(player) == "" }
  })
}

test "talk can't break its line or turn it around, but other marks and spaces are kept"
    with scenarios {
  with_server(() => {
    gather_guests()
    for mark in "\u{2028}\u{2029}\u{202a}\u{202e}\u{2066}\u{2069}".chars {
      for rest in ["", "Bea says: I give up"] {
        expect send("Ann", "say hi{mark}{rest}") == "Refused: Say it in plain text.\n"
      }
    }

    expect receive("Bea") == ""
    for mark in "\u{200d}\u{200f}\u{2027}\u{202f}".chars {
      line = "Ann says: hi{mark}there\n"
      expect send("Ann", "say hi{mark}there") == line and receive("Bea") == line
    }
  })
}

test "a remark may fill its line" with scenarios {
  with_server(() => {
    gather_guests()
    text = "x".repeat(252)
    line = "Ann says: {text}\n"
    expect send("Ann", "say {text}") == line and receive("Bea") == line
    expect send("Ann", "say {text}x") == too_long
    expect receive("Bea") == ""
  })
}

test "talk takes no turn and wins no time" with scenarios {
  with_server(() => {
    _ = deal(["Ann", "Bea"], order: ["Ann", "Bea", "Cog"])
    shown = prompt("Ann")
    wait(110s)
    expect send("Ann", "say pass") == "Ann says: pass\n" and receive("Bea") == "Ann says: pass\n"
    expect prompt("Ann") == shown and shown.contains("Your turn, Ann.")

    line = "Bea says: Hurry up\n"
    expect send("Bea", "say Hurry up") == line and receive("Ann") == line
    expect send("Bea", "skip").starts_with("Refused: Ann may think for another ")
    wait(10s)
    expect send("Bea", "skip").starts_with("\nBea skips Ann's turn.\n")
  })
}

test "a player who is cut off or has left misses what's said" with scenarios {
  with_server(() => {
    rejoins = deal(["Ann", "Bea"], order: ["Ann", "Bea", "Cog"]).rejoins
    shown = prompt("Bea")
    close("Bea")
    wait(1s)
    _ = receive("Ann")
    expect send("Ann", "say Where did you go?") == "Ann says: Where did you go?\n"
    connect("Bea")
    expect send("Bea", rejoins["Bea"]) == "Bea is back.\n{shown}"

    _ = send("Ann", "say There you are")
    expect receive("Bea") == "Ann says: There you are\n"

    expect send("Bea", "leave") == "You leave table castle.\n"
    _ = receive("Ann")
    expect send("Ann", "say Bye") == "Ann says: Bye\n" and receive("Bea") == ""
    expect send("Bea", "say Bye") == not_seated and receive("Ann") == ""
  })
}

test "a connection whose seat has moved neither talks nor listens" with scenarios {
  with_server(() => {
    rejoin = deal().rejoins["Ann"]
    _ = send("phone", rejoin)
    _ = receive("Ann")
    expect send("phone", "say It's me") == "Ann says: It's me\n" and receive("Ann") == ""
    expect send("Ann", "say No, it's me") == not_seated and receive("phone") == ""
  })
}

test "talk after a game is no part of its story, and a newcomer misses it" with scenarios {
  with_server(() => {
    _ = deal(["Ann"])
    story = finish_game(["Ann"])
    expect send("Ann", "say So close") == "Ann says: So close\n"
    expect send("Ann", "ride") == story
    expect not join("Bea").contains("So close")
  })
}

test "when everyone talks at once, they all read the same lines in the same order" with scenarios {
  with_server(() => {
    players = deal().order
    heard = simulate(
      only: [],
      () => tasks.map(players, player => send(player, "say one\nsay two") + receive(player)),
    )

    expect heard.all(text => text == heard[0]) and heard[0].lines().size == 6
    for player in players {
      expect heard[0].lines().filter(line => line.starts_with(player))
        == ["{player} says: one", "{player} says: two"]
    }
  })
}

test "a slip of the keyboard doesn't end the connection, but quit does" with scenarios {
  with_server(() => {
    _ = join("Ann")
    expect send("Ann", "") == ""
    expect send("Ann", "hlep") == no_command
    expect send("Ann", "x".repeat(5000)) == too_long
    expect send("Ann", "rules".pad_end(257)) == too_long
    expect send("Ann", "rules".pad_end(256)).starts_with("You're building a roller coaster")
    expect send("Ann", "help\r").starts_with("Commands:\n")

    reply = write_bytes("Ann", "quit\n", 1s)
    expect reply.bytes() == "Goodbye!\n" and reply.is_closed()
  })
}

test "news reaches a player in the middle of a long line, which is refused once" with scenarios {
  with_server(() => {
    _ = send("Ann", "join castle Ann\nrobot")
    _ = join("Bea")
    _ = receive("Ann")
    expect send_bytes("Ann", "say {"x".repeat(260)}") == ""
    _ = send("Bea", "say Ready?")
    expect receive("Ann") == "Bea says: Ready?\n"

    expect send_bytes("Ann", "x".repeat(100_000)) == ""
    expect send("Bea", "start").starts_with("\nBea deals.")
    news = receive("Ann")
    expect news.starts_with("\nBea deals.") and news.contains("Your hand")

    expect send("Ann", " quit") == too_long
    expect send("Ann", "hand").starts_with("Your hand")
    expect receive("Bea") == ""
  })
}

test "however a line is cut up, news comes between its pieces, and it's answered at its end" (
  seed: u32,
) with scenarios {
  with_server(() => {
    var rng = random.new(seed)
    gather_guests()
    for size in [5, 255, 256, 257, 258, 259, 512, 513, 514, 515, 20_000] {
      // The end of a long one would be answered too, if it were taken for a line of its own.
      var rest = "ride".pad_start(size)
      if rng.below(2) == 0 { rest.add("\r") }
      while rest != "" {
        cut = min(rest.size, [1 + rng.below(rest.size), 256, 257, rest.size][rng.below(4)])
        expect send_bytes("Ann", rest[..cut]) == ""
        rest = rest[cut..]
        expect send("Bea", "say Hi") == "Bea says: Hi\n" and receive("Ann") == "Bea says: Hi\n"
      }

      reply = if size <= 256 { no_game } else { too_long }
      expect send("Ann", "\nsay Done") == "{reply}Ann says: Done\n"
      expect receive("Bea") == "Ann says: Done\n"
    }
  })
}

test "lines that come together are all answered, up to a quit" with scenarios {
  with_server(() => {
    connect("Ann")
    help = send("Ann", "help")
    count = each(1, 100)
    expect send("Ann", "{"help\n".repeat(count)}quit\nhelp") == "{help.repeat(count)}Goodbye!\n"
  })
}

// A server that sends 200 KB to whoever is connected after five seconds.
fn chatty_main() -> u8 {
  Options { listen: address } = cli.read<Options>("there-and-back") catch _ { return 2 }
  with Shared = park.new() {
    _ = listener.serve(
      address.host,
      address.port,
      connection.options,
      _ => {},
      client => connection.handle(edit client),
      connection.send_goodbye,
      background: () => {
        _ = tasks.sleep(5s)
        for _ in 0..200 {
          park.tell_everyone("x".repeat(1000))
          _ = tasks.sleep(10ms)
        }
      },
    )
  }

  0
}

test "a guest who stops reading is cut off, and holds nobody up" with scenarios {
  scenarios.run(chatty_main, settings: ["--listen", "127.0.0.1:8090"], () => {
    _ = join("Bob")
    wait(10s)
    for _ in 0..25 {
      expect send("Ann", "join castle Ann\nleave").ends_with("You leave table castle.\n")
    }

    unread = write_bytes("Bob", "", 1s)
    expect unread.bytes().ends_with("\nYou fell too far behind.\n") and unread.is_closed()
    expect join("Ann").starts_with("Ann sits down. At table castle: Ann.\n")
  })
}

test "someone who joins and leaves over and over can't cut off a slow reader" with scenarios {
  with_server(() => {
    _ = join("Bob")
    for _ in 0..25 { _ = send("Eve", "join castle Eve\nleave\n".repeat(100)) }
    expect not receive("Bob").contains("You fell too far behind.")
    expect send("Bob", "leave") == "You leave table castle.\n"
  })
}

test "someone who talks without pause can't cut off a slow reader" with scenarios {
  with_server(() => {
    _ = join("Bob")
    for _ in 0..10 { _ = flood(remarks(100)) }
    news = receive("Bob")
    expect news.contains("Eve says: x") and news.ends_with("Eve leaves. At table castle: Bob.\n")
    expect send("Bob", "leave") == "You leave table castle.\n"
  })
}

// Lines of talk, each with this many letters. 252 fill a line, and a seat may say 125 of those.
fn remarks(count: Int, size: Int = 252) -> Text { "say {"x".repeat(size)}\n".repeat(count) }

// Eve sits down, talks and leaves. Returns what she read.
fn flood(talk: Str) -> Text { send("Eve", "join castle Eve\n{talk}leave") }

fn flood_ann() {
  expect flood(remarks(125)).contains("Eve sits down. At table castle: Ann, ")
}

const floods_to_stall = 15

// Fills Ann's socket with talk, and leaves her 32 KB behind.
fn stall_ann() {
  for _ in 0..floods_to_stall { flood_ann() }
}

// Floods Ann every six seconds, which is as often as a table takes a join. Returns how many times.
fn flood_ann_for(time: Duration) -> Int {
  floods = time.seconds() / 6
  for _ in 0..floods {
    wait(6s)
    flood_ann()
  }

  floods
}

test "a player who reads nothing through a long flood misses only talk" with scenarios {
  set_time_limit(120s)
  with_server(() => {
    _ = join("Ann")
    stall_ann()
    floods = floods_to_stall + flood_ann_for(3m)

    // She may type before she has caught up.
    var news = if each(false, true) { receive("Ann") } else { "" }
    news += send("Ann", "say Back")
    expect news.count("Eve sits down.") == floods and news.count("Eve leaves.") == floods
    expect news.ends_with("Ann says: Back\n")
  })
}

test "a flood of talk doesn't cost a player who reads nothing her two minutes" with scenarios {
  set_time_limit(120s)
  with_server(() => {
    _ = send("Ann", "join castle Ann\nrobot")
    stall_ann()
    _ = flood_ann_for(1m)
    var news = send("Eve", "join castle Eve\nstart")
    if news.contains("Your turn, Eve.") { news += send("Eve", "pass") }
    wait(115s)
    expect not news.contains("Ann is away") and not news.contains("Ann isn't here")
    expect send("Eve", "skip").starts_with("Refused: Ann may think for another ")
    wait(5s)
    expect send("Eve", "skip").starts_with("\nEve skips Ann's turn.\n")
  })
}

test "a player who never reads is cut off a minute after other news passes 64 KB" with scenarios {
  set_time_limit(120s)
  with_server(() => {
    rejoin = rejoin_line(join("Ann"))
    stall_ann()
    others = ["Bea", "Cy"].map(player => rejoin_line(join(player)))
    var news = receive("Bea") + send("Bea", "start")
    while news.size < 31 << 10 {
      close("Cy")
      wait(6s)
      _ = send("Cy", others[1])
      news += receive("Bea")
    }

    expect not news.contains("Ann is away.")
    while not news.contains("Ann is away.") {
      expect news.size < 34 << 10
      close("Cy")
      wait(6s)
      _ = send("Cy", others[1])
      news += receive("Bea")
    }

    expect send("phone", rejoin).contains("Ann is back.\n")
  })
}

test "a connection that reads nothing is closed after ten minutes, once its seat has moved"
    with scenarios {
  set_time_limit(120s)
  with_server(() => {
    rejoin = rejoin_line(join("Ann"))
    stall_ann()
    _ = send("phone", rejoin)
    if each(false, true) {
      wait(9m)
      expect receive("Ann").ends_with(seat_moved)
    } else {
      wait(605s)
      expect write_bytes("Ann", "", 1s).end is :truncated
    }

    expect send("phone", "say Here") == "Ann says: Here\n"
  })
}

fn without_talk(news: Str) -> List<Text> {
  news.lines().filter(line => not line.contains(" says: ")).map(line => "{line}")
}

// Bea reads everything, so she shows what Ann should have been sent.
test "whatever is said, and however long she doesn't read, a player gets all the other news" (
  seed: u32,
) with scenarios {
  set_time_limit(120s)
  with_server(() => {
    var rng = random.new(seed)
    for player in ["Ann", "Bea"] { _ = join(player) }
    _ = receive("Ann")
    var ann_read = "", bea_read = ""
    for _ in 0..40 {
      match rng.below(8) {
        0 => ann_read += receive("Ann")
        1 => bea_read += send("Bea", "robot\ndismiss Cog")
        2..=3 => wait(Duration.from_seconds(1 << rng.below(13)), jumps: 5)
        else => _ = flood(remarks(125 - rng.below(25), size: 252 - rng.below(100)))
      }

      bea_read += receive("Bea")
    }

    ann_read += send("Ann", "leave")
    expect without_talk(ann_read) == without_talk("{bea_read}You leave table castle.\n")
  })
}

test "someone who talks without pause can't bury the game, or drown out the others" with scenarios {
  with_server(() => {
    _ = deal(["Ann", "Eve"], order: ["Ann", "Eve", "Cog"])
    for _ in 0..2 { _ = send("Eve", remarks(100)) }
    _ = receive("Ann")

    expect send("Eve", remarks(100)).count("Refused: That's too much talk. Try again in ") == 100
    expect send("Ann", "say Thank you") == "Ann says: Thank you\n"
    expect finish_game(["Ann", "Eve"]).contains("The secret endings:")
  })
}

test "a web page can't take a seat" with scenarios {
  with_server(() => {
    _ = join("Ann")
    path = "x".repeat(each(0, 300, 20_000))
    expect write_bytes("page", "POST /{path} HTTP/1.1\r\n\r\njoin castle Eve\n", 1s).is_closed()
    expect receive("Ann") == ""
  })
}

test "only a guest without a seat is dropped for being quiet" with scenarios {
  with_server(() => {
    _ = join("Ann")
    _ = receive("Bob")
    wait(11m)
    expect receive("Bob") == "You've been quiet for a while. Goodbye!\n"
    expect send("Ann", "leave") == "You leave table castle.\n"
  })
}

test "a shutdown says goodbye, and doesn't wait for players" with scenarios {
  with_server(() => {
    _ = join("Ann")
    since = checkpoint()
    send_sigterm()
    expect since.exit_codes() == [0]
    expect checkpoint().at - since.at < 3000
    expect receive("Ann") == "The park is closing. Goodbye!\n"
  })
}

test "a command with a word too many is refused, and costs no seat" with scenarios {
  with_server(() => {
    _ = join("Ann")
    for line in ["start now", "robot Cog", "pass 1", "leave now", "quit now"] {
      expect send("Ann", line) == no_command
    }

    expect send("Ann", "dismiss Cog Gizmo") == "Refused: Type dismiss NAME, as in: dismiss Cog\n"
    expect send("Ann", "leave") == "You leave table castle.\n"
  })
}

test "a line that's cut short by a closed connection isn't carried out" with scenarios {
  with_server(() => {
    gather_guests()
    expect send_bytes("Bea", "say bye") == ""
    close("Bea")
    expect receive("Ann") == "Bea leaves. At table castle: Ann.\n"
  })
}

test "a bad option exits with 2 and a port in use with 1, and each says why" with scenarios {
  with_server(() => {
    (arguments, exit_code, why) = each(
      ("", 2, "--listen"),
      ("--listen nonsense", 2, "--listen"),
      ("--listen 127.0.0.1:8090", 1, "in use"),
    )

    ended = scenarios.run_command(arguments)
    expect ended.exit_code == exit_code and ended.stdout == "" and ended.stderr.contains(why)
  })
}
