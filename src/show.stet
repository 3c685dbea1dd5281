// The wording and layout of all that a table tells its players, apart from its refusals and the
// narrator's story. Players count places in the ride from 1, and call their cards by letter.
import ./castle { Castle, Thing, labels }
import ./endings { Ending }
import ./game { Game, Secrets, comes_true }
import ./ride { Ride, Scene }
import ./story

pub const card_letters = "abcde"

// Coming, going and talk.

pub fn robot_label(name: Str) -> Text { "{name} (robot)" }

pub fn roll_call(table_name: Str, seated: [Text]) -> Text {
  "At table {table_name}: {seated.join(", ")}."
}

pub fn sat_down(label: Str, table_name: Str, seated: [Text]) -> Text {
  "{label} sits down. {roll_call(table_name, seated)}"
}

pub fn left(label: Str, table_name: Str, seated: [Text]) -> Text {
  "{label} leaves. {roll_call(table_name, seated)}"
}

pub fn you_leave(table_name: Str) -> Text { "You leave table {table_name}." }

pub fn away(name: Str) -> Text { "{name} is away. Type skip to pass for them on their turn." }

pub fn replaced(name: Str) -> Text { "{name} leaves the game. A robot plays on for them." }

pub const rejoin_hint: Text = "If you're cut off during a game, connect again and type:"

pub fn rejoin_command(table_name: Str, key: Str) -> Text { "  rejoin {table_name} {key}" }

pub fn back(name: Str) -> Text { "{name} is back." }

pub const seat_moved: Text = "Your seat has moved to another connection."

pub fn said(name: Str, remark: Str) -> Text { "{name} says: {remark}" }

// Turns.

pub const start_hint: Text = "Type start when everyone is here."
pub const replay_hint: Text = "\nType start to play again."

pub fn skip_hint(absent: Str) -> Text { "{absent} isn't here. Type skip to move on." }

pub fn dealt(dealer: Str, names: [Text]) -> Text {
  "\n{dealer} deals. The order of play is {names.join(", ")}."
}

pub fn inserted(name: Str, scene: Scene, position: Int) -> Text {
  "\n{name} inserts {scene.title} as scene {position + 1}."
}

pub fn passed(name: Str) -> Text { "\n{name} passes, and takes a new hand." }

pub fn skipped(name: Str, slow: Str) -> Text { "\n{name} skips {slow}'s turn." }

// Whole screens.

// What anyone at the table may know of the game.
pub fn overview(game: Game) -> Text {
  if game.verdicts() is some(verdicts) {
    return "{story.narrate(game.ride)}\n\n{story.reveal_endings(verdicts)}"
  }

  seat = game.whose_turn() else panic("a game without verdicts has a turn")
  "{board(game.ride)}\n\nRound {game.round()} of {game.rounds()}: {game.names[seat]} to play."
}

// What only this player may know, and a prompt if it's their turn.
pub fn private_view(game: Game, seat: Int) -> Text {
  cards = hand(game.secrets_of(seat), game.ride)
  if game.whose_turn() != seat { return cards }
  "{cards}\n\nYour turn, {game.names[seat]}. Type play CARD PLACE, try CARD PLACE or pass."
}

// What a returning player is shown.
pub fn catch_up(game: Game, name: Str, absent: [Text]) -> Text {
  var text = overview(game)
  turn = game.whose_turn() else return text
  if not absent.is_empty() { text.add("\nNot here: {absent.join(", ")}.") }
  if absent.has(game.names[turn]) { text.add("\n{skip_hint(game.names[turn])}") }
  "{text}\n\n{private_view(game, game.seat_of(name))}"
}

pub fn preview(ride: Ride, ending: Ending) -> Text {
  "If you played that:\n{board(ride)}\n\n{progress(ending, ride)}"
}

// A key's last story, for a player who has been dealt into a new game.
pub fn recap(told: Str) -> Text {
  "\nYour last game ended like this:\n\n{told}\n\nA new game has begun."
}

// A key's last story, for a player who no longer has a seat.
pub fn kept_story(told: Str) -> Text {
  "{told}\n\nThat game is over. Type join TABLE NAME to play again."
}

// The parts of a screen.

// Everything about a ride that the whole table may see.
pub fn board(ride: Ride) -> Text {
  var lines = List<Text>()
  if ride.scenes.is_empty() {
    lines.push("The ride has no scenes yet.")
  } else {
    lines.push(scene_heading("The ride", ""))
    for position, scene in ride.scenes { lines.append(scene_rows("{position + 1}", scene, "")) }
  }

  lines.push("")
  lines.push(castle_row("", Thing.all.map(thing => thing.name)))
  lines.push(castle_row("At first", states(Castle.opening())))
  lines.push(castle_row("At the stall", states(ride.castle_at_stall())))
  lines.push(castle_row("At the end", states(ride.castle_at_end())))
  lines.join("\n")
}

// One player's cards and ending, for that player alone.
pub fn hand(secrets: Secrets, ride: Ride) -> Text {
  var lines: List<Text> = [scene_heading("Your hand", "Fits at")]
  for card, scene in secrets.hand {
    places = ranges(places_for(ride, scene))
    lines.append(scene_rows(card_letters[card..card + 1], scene, places))
  }

  lines.push("")
  lines.push(progress(secrets.ending, ride))
  lines.join("\n")
}

// Says how a player's own ending stands on this ride.
fn progress(ending: Ending, ride: Ride) -> Text {
  castle = ride.castle_at_end()
  outlook = if comes_true(ending, ride) {
    "On this ride, it comes true!"
  } else {
    "On this ride, it lacks {labels(ending.facts.filter(fact => not castle.has(fact)))}."
  }

  "Your secret ending: {ending.label()}.\n{outlook}"
}

fn places_for(ride: Ride, scene: Scene) -> List<Int> {
  var places = List<Int>()
  for position in 0..=ride.scenes.size {
    if ride.has_room_for(position, scene) { places.push(position + 1) }
  }

  places
}

// Shortens each run in a list of rising numbers.
fn ranges(numbers: [Int]) -> Text {
  if numbers.is_empty() { return "none" }
  firsts = numbers.filter(number => not numbers.has(number - 1))
  lasts = numbers.filter(number => not numbers.has(number + 1))
  List
    .filled_by(firsts.size, run => {
      if firsts[run] == lasts[run] { "{firsts[run]}" } else { "{firsts[run]}-{lasts[run]}" }
    })
    .join(",")
}

fn scene_heading(title: Str, note: Str) -> Text {
  row(title, ["Needs", "Going out", "Rolling back"], note)
}

// A scene takes a second row if it has two facts in one column.
fn scene_rows(marker: Str, scene: Scene, note: Str) -> List<Text> {
  columns = [scene.needs, scene.out.changes, scene.back.changes]
  height = max(scene.needs.size, max(scene.out.changes.size, scene.back.changes.size))
  List.filled_by(height, index => {
    cells = columns.map(facts => facts.get(index)?.label() else "")
    if index == 0 {
      row("{marker.pad_start(2)}  {scene.title}", cells, note)
    } else {
      row("", cells, "")
    }
  })
}

fn row(title: Str, cells: [Text], note: Str) -> Text {
  "{title.pad_end(25)}{cells.map(cell => cell.pad_end(15)).join("")}{note}".trim_end()
}

fn states(castle: Castle) -> List<Str> { castle.facts.map(fact => fact.state) }

fn castle_row(title: Str, cells: [Str]) -> Text {
  "{title.pad_end(14)}{cells.map(cell => cell.pad_end(9)).join("")}".trim_end()
}
