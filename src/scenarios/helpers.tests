// What the tests in this folder share. They run the real main on a simulated network and clock, so
// a wait takes no time and a race can be repeated. Each connection is named after its player.
import server/scenarios { write_bytes }

// What the server says.

pub const not_seated = "Refused: You aren't at a table. Type join TABLE NAME.\n"
pub const wrong_key = "Refused: No seat at that table has that key.\n"
pub const table_is_full = "Refused: That table is full.\n"
pub const table_is_playing = "Refused: That table is in the middle of a game.\n"
pub const no_game = "Refused: No game is being played. Type start to deal one.\n"
pub const no_command = "Refused: That isn't a command. Type help for the list.\n"
pub const too_long = "Refused: That line is too long.\n"
pub const may_start = "Type start when everyone is here.\n"
pub const seat_moved = "Your seat has moved to another connection.\n"
pub const game_over = "That game is over. Type join TABLE NAME to play again.\n"

pub fn too_few(seated: Str) -> Text {
  hint = "Type robot to add a computer player."
  "Refused: A game needs 3 to 6 players. At table castle: {seated}. {hint}\n"
}

pub fn held_for(time_left: Str) -> Text {
  why = "That table is holding a game for players who were cut off."
  "Refused: {why} Type rejoin TABLE KEY, choose another table, or try again in {time_left}.\n"
}

// Typing and reading.

// Sends the bytes on the named connection, which stays open, and returns what arrives.
pub fn send_bytes(player: Str, bytes: [u8]) -> Text {
  write_bytes(player, bytes, 1s).bytes().utf8_lossy()
}

pub fn send(player: Str, line: Str) -> Text { send_bytes(player, "{line}\n") }

pub fn receive(player: Str) -> Text { send_bytes(player, "") }

// Opens a connection, and reads its welcome.
pub fn connect(player: Str) { expect receive(player).starts_with("Welcome") }

pub fn between(text: Str, before: Str, after: Str) -> Text {
  (text.cut_text(before).1 else panic("no {before} in {text}")).cut_text(after).0
}

// Sitting down.

pub fn join(player: Str) -> Text { send(player, "join castle {player}") }

// The line that brings back the seat that this reply to a join gave.
pub fn rejoin_line(greeting: Str) -> Text {
  "rejoin castle {between(greeting, "rejoin castle ", "\n")}"
}

// Seats Ann and Bea at castle and Cy at tower, and connects Di. None of them has anything to read.
pub fn gather_guests() {
  for player in ["Ann", "Bea"] { _ = join(player) }
  _ = send("Cy", "join tower Cy")
  connect("Di")
  _ = receive("Ann")
}

// Dealing.

pub data Deal {
  order: List<Text>,         // the order of play
  rejoins: Map<Text, Text>,  // the line that brings each person back
  heard: Map<Text, Text>,    // all that each person has read, from their join to the deal
}

// Seats the people at castle, with robots if they're fewer than three, and has the first one deal.
// Given an order of play, it starts afresh until that one comes up. Nobody is left anything to
// read.
pub fn deal(people: [Str] = ["Ann", "Bob", "Cy"], order: [Str] = []) -> Deal {
  for _ in 0..200 {
    var heard = Map.of(people, person => ("{person}", join(person)))
    heard[people[0]] += send(people[0], "{"robot\n".repeat(max(3 - people.size, 0))}start")
    for person in people[1..] { heard[person] += receive(person) }

    drawn = order_of_play(heard[people[0]])
    if order.is_empty() or drawn.join(" ") == order.join(" ") {
      rejoins = Map.of(people, person => ("{person}", rejoin_line(heard[person])))
      return Deal { order: drawn, rejoins, heard }
    }

    for person in people { _ = send(person, "leave") }
  }

  panic("the order was never {order}")
}

pub fn order_of_play(news: Str) -> List<Text> {
  between(news, "The order of play is ", ".").split_text(", ").map(name => "{name}")
}

// Playing.

// What a person is shown when their turn comes.
pub fn prompt(player: Str) -> Text { "\n{send(player, "ride")}\n{send(player, "hand")}" }

// Returns the first move that a hand says will fit, or "pass".
pub fn first_move(hand: Str) -> Text {
  for row in hand.lines() {
    if row.starts_with(" ") and row[1] != ' ' and row[70..] != "none" {
      return "play {row[1..2]} {row[70..].cut(',').0.cut('-').0}"
    }
  }

  "pass"
}

pub fn take_turn(player: Str) -> Text {
  _ = receive(player)
  send(player, first_move(send(player, "hand")))
}

// These players take their turns, and skip anyone else, until the game ends. Returns the story and
// the verdicts that the first of them read.
pub fn finish_game(players: [Str]) -> Text {
  loop {
    for player in players {
      _ = receive(player)
      hand = send(player, "hand")
      reply = send(player, if hand.contains("Your turn") { first_move(hand) } else { "skip" })
      if reply.contains("The secret endings:") {
        for other in players { _ = receive(other) }
        return "Hold tight!" + between(reply, "Hold tight!", "\nType start to play again.")
      }
    }
  }
}
