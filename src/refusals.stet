// The wording of each refusal that a table or the park gives. command.stet has those for a line
// that can't be read.
import ./game { Foul, max_players, min_players }
import ./mail { Refused }
import ./ride { Break }
import ./show

// Seats.

pub fn not_seated() -> Refused {
  Refused { why: "You aren't at a table. Type join TABLE NAME." }
}

pub fn already_seated() -> Refused {
  Refused { why: "You're already at a table. Type leave first." }
}

pub fn table_is_full() -> Refused { Refused { why: "That table is full." } }

pub fn table_is_playing() -> Refused { Refused { why: "That table is in the middle of a game." } }

pub fn table_is_held(time_left: Duration) -> Refused {
  minutes = time_left.micros().ceil_div(60_000_000).with_noun("minute", "minutes")
  advice = "Type rejoin TABLE KEY, choose another table, or try again in {minutes}."
  Refused { why: "That table is holding a game for players who were cut off. {advice}" }
}

pub fn name_is_taken(name: Str) -> Refused {
  Refused { why: "Someone at that table is already called {name}." }
}

pub fn no_such_robot(name: Str) -> Refused {
  Refused { why: "No robot at this table is called {name}." }
}

pub fn wrong_key() -> Refused { Refused { why: "No seat at that table has that key." } }

// Turns.

pub fn no_game() -> Refused {
  Refused { why: "No game is being played. Type start to deal one." }
}

pub fn already_started() -> Refused { Refused { why: "The game has already started." } }

pub fn too_few_players(table_name: Str, seated: [Text]) -> Refused {
  rule = "A game needs {min_players} to {max_players} players."
  Refused {
    why: "{rule} {show.roll_call(table_name, seated)} Type robot to add a computer player.",
  }
}

pub fn own_turn() -> Refused {
  Refused { why: "It's your own turn. Type pass to give it up." }
}

pub fn still_thinking(slow: Str, time_left: Duration) -> Refused {
  Refused { why: "{slow} may think for another {in_seconds(time_left)}." }
}

pub fn breaks_ride(broken: Break) -> Refused {
  direction = if broken.is_rolling_back { "rolling back" } else { "going out" }
  Refused { why: "{broken.scene.title} would break {direction}: it lacks {broken.lacks.label()}." }
}

pub fn against_rules(foul: Foul) -> Refused { Refused { why: explain(foul) } }

table explain(foul: Foul) -> Str {
  :game_over        => "The game is over."
  :not_your_turn    => "It isn't your turn."
  :no_such_card     => "You don't hold that card."
  :no_such_position => "That place is past the end of the ride."
}

// Allowances.

pub fn too_many_arrivals(delay: Duration) -> Refused {
  Refused { why: "That's too much coming and going. Try again in {in_seconds(delay)}." }
}

pub fn too_much_talk(delay: Duration) -> Refused {
  Refused { why: "That's too much talk. Try again in {in_seconds(delay)}." }
}

fn in_seconds(time: Duration) -> Text {
  time.micros().ceil_div(1_000_000).with_noun("second", "seconds")
}
