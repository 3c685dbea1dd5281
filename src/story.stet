// Narrates a completed ride, and reveals the endings.
import unicode/wrapping
import ./castle { Castle, Fact }
import ./game { Verdict }
import ./ride { Ride, pass_at }

const line_width = 78

pub fn narrate(ride: Ride) -> Text {
  steps = 2 * ride.scenes.size
  var parts: List<Text> = [
    paragraph("Hold tight! The car clanks out of the station. {describe(Castle.opening())}"),
  ]
  for step in 0..steps / 2 { parts.push(narrate_step(ride, step)) }
  parts.push(paragraph("The car climbs the last hill... slows... stalls... and rolls BACKWARD!"))
  for step in steps / 2..steps { parts.push(narrate_step(ride, step)) }
  parts.push(paragraph("The car bumps back into the station. {describe(ride.castle_at_end())}"))
  parts.join("\n\n")
}

fn narrate_step(ride: Ride, step: Int) -> Text {
  pass = pass_at(ride.scenes, step)
  before = ride.castle_after(step)
  outcomes =
    pass.effect.changes.map(fact => if before.has(fact) { stays(fact) } else { becomes(fact) })
  told = paragraph("{pass.effect.story} {outcomes.join(" ")}", indent: 4)
  "{"{pass.position + 1}".pad_start(2)}  {pass.scene.title}\n{told}"
}

pub fn reveal_endings(verdicts: [Verdict]) -> Text {
  var lines: List<Text> = ["The secret endings:"]
  for verdict in verdicts {
    ending = verdict.ending
    outcome = if verdict.came_true {
      "It came true! {ending.epilogue}"
    } else {
      "It was not to be."
    }

    lines.push("{verdict.name} wanted {ending.label()}.")
    lines.push(paragraph(outcome, indent: 4))
  }

  winners = verdicts.filter(verdict => verdict.came_true).map(verdict => verdict.name)
  lines.push("")
  lines.push(match winners {
    [] => "Nobody's ending came true. The ride had ideas of its own."
    [winner] => "{winner} wins!"
    else => "{in_a_list(winners)} win!"
  })

  lines.join("\n")
}

fn describe(castle: Castle) -> Text {
  "All around you, {in_a_list(castle.facts.map(fact => "{clause(fact)}"))}."
}

fn in_a_list(items: [Text]) -> Text {
  require items.size >= 2

  "{items[..items.size - 1].join(", ")} and {items[items.size - 1]}"
}

fn paragraph(text: Str, indent: Size = 0) -> Text {
  rows = wrapping.at_spaces(text, F64(line_width - indent), word => F64(word.size))
  rows.map(row => " ".repeat(indent) + row).join("\n")
}

table clause(fact: Fact) -> Str {
  :dragon_asleep => "the dragon is asleep"
  :dragon_awake  => "the dragon is awake"
  :gate_shut     => "the gate is shut"
  :gate_open     => "the gate is open"
  :torches_lit   => "the torches are lit"
  :torches_out   => "the torches are out"
  :crown_safe    => "the crown is safe"
  :crown_stolen  => "the crown is stolen"
  :prince_human  => "the prince is human"
  :prince_frog   => "the prince is a frog"
  :moat_full     => "the moat is full"
  :moat_dry      => "the moat is dry"
}

table becomes(fact: Fact) -> Str {
  :dragon_asleep => "The dragon yawns and nods off."
  :dragon_awake  => "The dragon wakes with a roar!"
  :gate_shut     => "The gate slams shut!"
  :gate_open     => "The gate swings open!"
  :torches_lit   => "The torches blaze up!"
  :torches_out   => "Every torch goes out!"
  :crown_safe    => "The crown turns up, and is back on its cushion!"
  :crown_stolen  => "The crown is stolen!"
  :prince_human  => "Pop! The frog is a prince again!"
  :prince_frog   => "Poof! The prince is a frog!"
  :moat_full     => "The moat fills to the brim!"
  :moat_dry      => "The moat gurgles dry!"
}

// What's said when a scene brings about something that was true already.
table stays(fact: Fact) -> Str {
  :dragon_asleep => "The dragon, asleep already, snores on."
  :dragon_awake  => "The dragon, awake already, is not amused."
  :gate_shut     => "The gate, shut already, only rattles."
  :gate_open     => "The gate, as it happens, is open already."
  :torches_lit   => "The torches, lit already, burn all the brighter."
  :torches_out   => "The torches are out already, so it can't get any darker."
  :crown_safe    => "The crown, it turns out, is safe on its cushion already."
  :crown_stolen  => "But someone has stolen the crown already."
  :prince_human  => "The prince, human already, is rather offended."
  :prince_frog   => "The prince, a frog already, just croaks."
  :moat_full     => "The moat, full already, slops over."
  :moat_dry      => "The moat, dry already, hasn't a drop left to lose."
}
