// The castle that the ride passes through, and the facts that can be true of it.

pub type Thing = dragon | gate | torches | crown | prince | moat

// Each thing has two facts, and exactly one of them is true at any moment.
pub table Fact  | thing: Thing | state: Str {
  dragon_asleep | :dragon      | "asleep"
  dragon_awake  | :dragon      | "awake"
  gate_shut     | :gate        | "shut"
  gate_open     | :gate        | "open"
  torches_lit   | :torches     | "lit"
  torches_out   | :torches     | "out"
  crown_safe    | :crown       | "safe"
  crown_stolen  | :crown       | "stolen"
  prince_human  | :prince      | "human"
  prince_frog   | :prince      | "frog"
  moat_full     | :moat        | "full"
  moat_dry      | :moat        | "dry"
}

pub fn Fact.label(self) -> Text { "{@thing.name} {@state}" }

pub fn labels(facts: [Fact]) -> Text { facts.map(fact => fact.label()).join(" and ") }

// What's true at one moment of the ride, with a fact for each Thing, in that type's order.
pub type Castle { pub readonly facts: [Fact; 6] }

// The castle as every ride finds it.
pub fn Castle.opening() -> Castle {
  claim every fact: Fact { result.has(fact) == is_true_at_first(fact) }

  Castle {
    facts: [:dragon_asleep, :gate_shut, :torches_lit, :crown_safe, :prince_human, :moat_full],
  }
}

pub fn Castle.has(self, fact: Fact) -> Bool { @facts[Int(fact.thing)] == fact }

pub fn Castle.apply(edit self, changes: [Fact]) {
  claim every fact: Fact {
    @has(fact) == is_true_after(changes, fact, (old self).has(fact))
  }

  for change in changes { @facts[Int(change.thing)] = change }
}

pub spec fn is_true_at_first(fact: Fact) -> Bool {
  fact is :dragon_asleep | :gate_shut | :torches_lit | :crown_safe | :prince_human | :moat_full
}

// The last change to a thing decides its facts. Without one, a fact stays as it was.
pub spec fn is_true_after(changes: [Fact], fact: Fact, was_true: Bool) -> Bool {
  last = changes.last() else return was_true
  if last.thing == fact.thing { return last == fact }
  is_true_after(changes[..changes.size - 1], fact, was_true)
}

test "each thing has two facts, of which one is true" (changes: List<Fact>) {
  var castle = Castle.opening()
  castle.apply(changes)
  for thing in Thing.all {
    facts = Fact.all.filter(fact => fact.thing == thing)
    expect facts.size == 2 and facts.count(fact => castle.has(fact)) == 1
  }
}
