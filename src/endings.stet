// The secret endings.
import ./castle { Castle, Fact, labels }

// An ending comes true if all of its facts are true when the car is back at the station.
pub data Ending { title: Text, facts: List<Fact>, epilogue: Text }

pub fn Ending.label(self) -> Text { "{@title} ({labels(@facts)})" }

fn ending(take title: Text, take facts: List<Fact>, take epilogue: Text) -> Ending {
  Ending { title, facts, epilogue }
}

// Some pairs of facts are over twice as easy to reach with this deck as others. These pairs each
// came true in 30 to 40 percent of simulated games, so measure them again if the deck changes.
pub const all: List<Ending> = [
  ending(
    "The Royal Watchdog",
    [:dragon_awake, :crown_safe],
    "The dragon is hired to guard the crown, and is paid in sausages.",
  ),
  ending(
    "Frogs' Legs for Supper",
    [:dragon_awake, :prince_frog],
    "The dragon ties on a napkin. The prince has never hopped so fast.",
  ),
  ending(
    "The Grand Barbecue",
    [:dragon_awake, :torches_lit],
    "The dragon cooks for the whole kingdom. Everything is well done.",
  ),
  ending(
    "Good Night, Castle",
    [:dragon_asleep, :torches_out],
    "Not a light, and not a sound but snoring. Please leave quietly.",
  ),
  ending(
    "The Unlikely Hero",
    [:dragon_asleep, :prince_frog],
    "A frog is found on a fallen dragon, and takes all the credit.",
  ),
  ending(
    "The Haunted Ruin",
    [:gate_open, :torches_out],
    "The gate creaks in the dark, and ghosts move in from miles around.",
  ),
  ending(
    "The Water Park",
    [:gate_open, :moat_full],
    "The public pours in with towels, and the king sells ice cream.",
  ),
  ending(
    "The Long Siege",
    [:gate_shut, :moat_dry],
    "The castle holds out for years. Nobody is attacking it.",
  ),
  ending(
    "The Whodunit",
    [:torches_lit, :crown_stolen],
    "The suspects are gathered by torchlight. It was the butler.",
  ),
  ending(
    "The Clean Getaway",
    [:crown_stolen, :moat_dry],
    "The crown crosses the moat, and nobody even gets wet feet.",
  ),
  ending(
    "The Royal Skate Park",
    [:prince_human, :moat_dry],
    "The prince looks at the empty moat, and invents the skateboard.",
  ),
  ending(
    "Hoppily Ever After",
    [:prince_frog, :moat_full],
    "The prince settles on a lily pad, and has four thousand heirs.",
  ),
]

test "the endings differ, and none is true before the ride begins" {
  expect Set.of(all.map(each => each.title)).size == all.size
  expect Set.of(all.map(each => each.facts)).size == all.size
  for each in all {
    expect each.facts.size == 2 and each.facts[0].thing != each.facts[1].thing
    expect not each.facts.all(fact => Castle.opening().has(fact))
  }
}
