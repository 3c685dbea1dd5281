// Who hears a say, and what it may hold. floods.tests has talk that's meant to do harm.
import tasks
import server/scenarios { close, wait }
import ../main { with_server }
import ./helpers {
  connect, deal, finish_game, gather_guests, join, not_seated, prompt, receive, send, send_bytes,
  too_long,
}

with scenarios

test "what's said is shown at the speaker's table, and nowhere else" {
  with_server(() => {
    gather_guests()
    line = "Ann says: Ready when you are\n"
    expect send("Ann", "say Ready when you are") == line and receive("Bea") == line
    expect receive("Cy") == "" and receive("Di") == ""

    reply = "Bea says: Olé,  DRAGON time!\n"
    expect send("Bea", "SAY   Olé,  DRAGON\ttime! ") == reply and receive("Ann") == reply
    expect send("Cy", "say quit\r") == "Cy says: quit\n" and receive("Ann") == ""
    expect send("Di", "help").contains("\n  say TEXT  ")
  })
}

test "only the speaker sees that talk is refused" {
  with_server(() => {
    gather_guests()
    not_plain = "Refused: Say it in plain text.\n"
    for player in ["Ann", "Di"] {
      expect send(player, "say   ") == "Refused: Type say TEXT, as in: say Mind the dragon!\n"
      expect send(player, "say hi\u{1b}[2J") == not_plain
      expect send_bytes(player, concat(["say ", [0xff], "\n"])) == not_plain
    }

    expect send("Di", "say hello") == not_seated
    for player in ["Ann", "Bea", "Cy"] { expect receive(player) == "" }
  })
}

test "talk can't break its line or turn it around, but other marks and spaces are kept" {
  with_server(() => {
    gather_guests()
    for mark in "\u{2028}\u{2029}\u{202a}\u{202e}\u{2066}\u{2069}".chars {
      for rest in ["", "Bea says: I give up"] {
        expect send("Ann", "say hi{mark}{rest}") == "Refused: Say it in plain text.\n"
      }
    }

    expect receive("Bea") == ""
    for mark in "\u{200d}\u{200f}\u{2027}\u{202f}".chars {
      line = "Ann says: hi{mark}there\n"
      expect send("Ann", "say hi{mark}there") == line and receive("Bea") == line
    }
  })
}

test "a remark may fill its line" {
  with_server(() => {
    gather_guests()
    text = "x".repeat(252)
    line = "Ann says: {text}\n"
    expect send("Ann", "say {text}") == line and receive("Bea") == line
    expect send("Ann", "say {text}x") == too_long
    expect receive("Bea") == ""
  })
}

test "talk takes no turn and wins no time" {
  with_server(() => {
    _ = deal(["Ann", "Bea"], order: ["Ann", "Bea", "Cog"])
    shown = prompt("Ann")
    wait(110s)
    expect send("Ann", "say pass") == "Ann says: pass\n" and receive("Bea") == "Ann says: pass\n"
    expect prompt("Ann") == shown and shown.contains("Your turn, Ann.")

    line = "Bea says: Hurry up\n"
    expect send("Bea", "say Hurry up") == line and receive("Ann") == line
    expect send("Bea", "skip").starts_with("Refused: Ann may think for another ")
    wait(10s)
    expect send("Bea", "skip").starts_with("\nBea skips Ann's turn.\n")
  })
}

test "a player who is cut off or has left misses what's said" {
  with_server(() => {
    rejoins = deal(["Ann", "Bea"], order: ["Ann", "Bea", "Cog"]).rejoins
    shown = prompt("Bea")
    close("Bea")
    wait(1s)
    _ = receive("Ann")
    expect send("Ann", "say Where did you go?") == "Ann says: Where did you go?\n"
    connect("Bea")
    expect send("Bea", rejoins["Bea"]) == "Bea is back.\n{shown}"

    _ = send("Ann", "say There you are")
    expect receive("Bea") == "Ann says: There you are\n"

    expect send("Bea", "leave") == "You leave table castle.\n"
    _ = receive("Ann")
    expect send("Ann", "say Bye") == "Ann says: Bye\n" and receive("Bea") == ""
    expect send("Bea", "say Bye") == not_seated and receive("Ann") == ""
  })
}

test "a connection whose seat has moved neither talks nor listens" {
  with_server(() => {
    rejoin = deal().rejoins["Ann"]
    _ = send("phone", rejoin)
    _ = receive("Ann")
    expect send("phone", "say It's me") == "Ann says: It's me\n" and receive("Ann") == ""
    expect send("Ann", "say No, it's me") == not_seated and receive("phone") == ""
  })
}

test "talk after a game is no part of its story, and a newcomer misses it" {
  with_server(() => {
    _ = deal(["Ann"])
    story = finish_game(["Ann"])
    expect send("Ann", "say So close") == "Ann says: So close\n"
    expect send("Ann", "ride") == story
    expect not join("Bea").contains("So close")
  })
}

test "when everyone talks at once, they all read the same lines in the same order" {
  with_server(() => {
    players = deal().order
    heard = simulate(
      only: [],
      () => tasks.map(players, player => send(player, "say one\nsay two") + receive(player)),
    )

    expect heard.all(text => text == heard[0]) and heard[0].lines().size == 6
    for player in players {
      expect heard[0].lines().filter(line => line.starts_with(player))
        == ["{player} says: one", "{player} says: two"]
    }
  })
}
