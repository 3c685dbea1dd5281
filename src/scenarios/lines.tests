// How a connection's lines are read, and what ends it.
import random
import server/scenarios { close, wait, write_bytes }
import ../main { with_server }
import ./helpers {
  connect, gather_guests, join, no_command, no_game, receive, send, send_bytes, too_long,
}

with scenarios

test "a slip of the keyboard doesn't end the connection, but quit does" {
  with_server(() => {
    _ = join("Ann")
    expect send("Ann", "") == ""
    expect send("Ann", "hlep") == no_command
    expect send("Ann", "x".repeat(5000)) == too_long
    expect send("Ann", "rules".pad_end(257)) == too_long
    expect send("Ann", "rules".pad_end(256)).starts_with("You're building a roller coaster")
    expect send("Ann", "help\r").starts_with("Commands:\n")

    reply = write_bytes("Ann", "quit\n", 1s)
    expect reply.bytes() == "Goodbye!\n" and reply.is_closed()
  })
}

test "a command with a word too many is refused, and costs no seat" {
  with_server(() => {
    _ = join("Ann")
    for line in ["start now", "robot Cog", "pass 1", "leave now", "quit now"] {
      expect send("Ann", line) == no_command
    }

    expect send("Ann", "dismiss Cog Gizmo") == "Refused: Type dismiss NAME, as in: dismiss Cog\n"
    expect send("Ann", "leave") == "You leave table castle.\n"
  })
}

test "lines that come together are all answered, up to a quit" {
  with_server(() => {
    connect("Ann")
    help = send("Ann", "help")
    count = each(1, 100)
    expect send("Ann", "{"help\n".repeat(count)}quit\nhelp") == "{help.repeat(count)}Goodbye!\n"
  })
}

test "a line that's cut short by a closed connection isn't carried out" {
  with_server(() => {
    gather_guests()
    expect send_bytes("Bea", "say bye") == ""
    close("Bea")
    expect receive("Ann") == "Bea leaves. At table castle: Ann.\n"
  })
}

test "news reaches a player in the middle of a long line, which is refused once" {
  with_server(() => {
    _ = send("Ann", "join castle Ann\nrobot")
    _ = join("Bea")
    _ = receive("Ann")
    expect send_bytes("Ann", "say {"x".repeat(260)}") == ""
    _ = send("Bea", "say Ready?")
    expect receive("Ann") == "Bea says: Ready?\n"

    expect send_bytes("Ann", "x".repeat(100_000)) == ""
    expect send("Bea", "start").starts_with("\nBea deals.")
    news = receive("Ann")
    expect news.starts_with("\nBea deals.") and news.contains("Your hand")

    expect send("Ann", " quit") == too_long
    expect send("Ann", "hand").starts_with("Your hand")
    expect receive("Bea") == ""
  })
}

test "however a line is cut up, news comes between its pieces, and it's answered at its end" (
  seed: u32,
) {
  with_server(() => {
    var rng = random.new(seed)
    gather_guests()
    for size in [5, 255, 256, 257, 258, 259, 512, 513, 514, 515, 20_000] {
      // The end of a long one would be answered too, if it were taken for a line of its own.
      var rest = "ride".pad_start(size)
      if rng.below(2) == 0 { rest.add("\r") }
      while rest != "" {
        cut = min(rest.size, [1 + rng.below(rest.size), 256, 257, rest.size][rng.below(4)])
        expect send_bytes("Ann", rest[..cut]) == ""
        rest = rest[cut..]
        expect send("Bea", "say Hi") == "Bea says: Hi\n" and receive("Ann") == "Bea says: Hi\n"
      }

      reply = if size <= 256 { no_game } else { too_long }
      expect send("Ann", "\nsay Done") == "{reply}Ann says: Done\n"
      expect receive("Bea") == "Ann says: Done\n"
    }
  })
}

test "a web page can't take a seat" {
  with_server(() => {
    _ = join("Ann")
    path = "x".repeat(each(0, 300, 20_000))
    expect write_bytes("page", "POST /{path} HTTP/1.1\r\n\r\njoin castle Eve\n", 1s).is_closed()
    expect receive("Ann") == ""
  })
}

test "only a guest without a seat is dropped for being quiet" {
  with_server(() => {
    _ = join("Ann")
    _ = receive("Bob")
    wait(11m)
    expect receive("Bob") == "You've been quiet for a while. Goodbye!\n"
    expect send("Ann", "leave") == "You leave table castle.\n"
  })
}
