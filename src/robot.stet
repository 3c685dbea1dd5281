// The computer players: how one chooses its move, and how they take their turns.
import ./command { Move, Name }
import ./endings { Ending }
import ./game { Game, Secrets, with_scene }
import ./ride { Ride, Scene, is_true_before, makes_sense }
import ./show

// There's one for each seat, so some name is always free.
pub const names: List<Name> = ["Cog", "Dynamo", "Gizmo", "Ratchet", "Sprocket", "Widget"]

// What the whole table sees of a robot's turn. Without an insertion, it passed.
pub data Turn { name: Text, insertion: Insertion? }
pub data Insertion { scene: Scene, position: Int }

pub fn lines(turns: [Turn]) -> Text { turns.map(turn => turn.line()).join("\n") }

fn Turn.line(self) -> Text {
  Insertion { scene, position } = @insertion else return show.passed(@name)
  show.inserted(@name, scene, position)
}

// Moves for the players who have these names, until it's another's turn or the game is over.
pub fn take_turns(edit game: Game, robots: [Text]) -> List<Turn> {
  claim not (game.whose_turn() is some(seat) and robots.has(game.names[seat]))
  claim led_to(old game, robots, result, game)
  claim game.names == (old game).names
  claim game.turns_taken == (old game).turns_taken + result.size
  claim row_before(game.ride.scenes, result) == (old game).ride.scenes

  var turns = List<Turn>()
  while game.whose_turn() is some(seat) and robots.has(game.names[seat]) {
    invariant led_to(old game, robots, turns, game)
    invariant row_before(game.ride.scenes, turns) == (old game).ride.scenes

    turns.push(take_turn(edit game, seat))
  }

  turns
}

fn take_turn(edit game: Game, seat: Int) -> Turn {
  require game.whose_turn() == seat
  claim is_fair_turn(old game, result, game)

  name = game.names[seat]
  move = choose(game.ride, game.secrets_of(seat)) else {
    game.pass(seat) catch _ { panic("it's this seat's turn") }
    return Turn { name, insertion: none }
  }

  game.play(seat, move.card, move.position) catch _ { panic("a robot chooses a move that fits") }
  Turn {
    name,
    insertion: Insertion { scene: game.ride.scenes[move.position], position: move.position },
  }
}

// Returns none to pass. It's given only what its own seat may know, so it can't cheat.
pub fn choose(ride: Ride, secrets: Secrets) -> Move? uses nothing {
  claim is_best_choice(ride.scenes, secrets, result)

  // A robot never picks a move that would be refused, or one that sets its own ending back.
  claim if result is some(move) {
    fits(ride.scenes, secrets, move.card, move.position)
      and worth(ride.scenes, secrets, move.card, move.position)
        >= facts_true(ride.scenes, secrets.ending)
  }

  var best: Move? = none, to_beat = score(ride, secrets.ending) - 1
  for position in 0..ride.scenes.size + 1 {
    for card, scene in secrets.hand {
      invariant leads(ride.scenes, secrets, best, to_beat, position, card)

      count = score_with(ride, position, scene, secrets.ending) else continue
      if count > to_beat {
        best = Move { card, position }
        to_beat = count
      }
    }
  }

  best
}

// How many facts of the ending are true at the end of the ride.
fn score(ride: Ride, ending: Ending) -> Int {
  claim result == facts_true(ride.scenes, ending)

  castle = ride.castle_at_end()
  ending.facts.count(fact => castle.has(fact))
}

// Returns none if the scene doesn't fit there.
fn score_with(ride: Ride, position: Int, scene: Scene, ending: Ending) -> Int? {
  require 0 <= position <= ride.scenes.size
  spec row = with_scene(ride.scenes, position, scene)
  claim (result is not none) == makes_sense(row)
  claim if result is some(count) { count == facts_true(row, ending) }

  var trial = ride
  trial.insert(position, scene) catch _ { return none }
  score(trial, ending)
}

// The rules, as the claims state them. The code above calls none of these.

// Nothing has happened since `start` but these turns, each of which was a robot's own.
pub spec fn led_to(start: Game, robots: [Text], turns: [Turn], end: Game) -> Bool {
  last = turns.last() else return identical(end, start)
  robots.has(last.name) and any earlier: Game {
    led_to(start, robots, turns[..turns.size - 1], earlier) and is_fair_turn(earlier, last, end)
  }
}

// The row without the scenes that these turns put in it.
pub spec fn row_before(row: [Scene], turns: [Turn]) -> [Scene] {
  last = turns.last() else return row
  earlier = turns[..turns.size - 1]
  if last.insertion is some(insertion) and 0 <= insertion.position < row.size {
    return row_before(row.without(insertion.position), earlier)
  }

  row_before(row, earlier)
}

// The player whose turn it was made the best choice for their own hand and ending. It had the
// effect that it has for a person, and `turn` reports it truly.
spec fn is_fair_turn(before: Game, turn: Turn, after: Game) -> Bool {
  seat = before.whose_turn() else return false
  secrets = before.secrets_of(seat)
  turn.name == before.names[seat]
    and if turn.insertion is some(insertion) {
      any move: Move {
        is_best_choice(before.ride.scenes, secrets, move)
          and move.position == insertion.position
          and secrets.hand.get(move.card) == insertion.scene
          and identical(before.after_play(move.card, move.position), some(after))
      }
    } else {
      is_best_choice(before.ride.scenes, secrets, none) and after.follows_pass(before)
    }
}

// No move that fits is worth more, and any that's worth as much has a higher place, or the same
// place and a later card. A pass is right only if every move that fits would lose ground.
pub spec fn is_best_choice(row: [Scene], secrets: Secrets, choice: Move?) -> Bool {
  as_it_stands = facts_true(row, secrets.ending)
  best = choice else return every position in 0..row.size + 1 {
    every card in 0..secrets.hand.size {
      not fits(row, secrets, card, position) or worth(row, secrets, card, position) < as_it_stands
    }
  }

  most = worth(row, secrets, best.card, best.position)
  fits(row, secrets, best.card, best.position)
    and most >= as_it_stands
    and every position in 0..row.size + 1 {
      every card in 0..secrets.hand.size {
        not fits(row, secrets, card, position)
          or worth(row, secrets, card, position) < most
          or (worth(row, secrets, card, position) == most
            and (position > best.position or (position == best.position and card >= best.card)))
      }
    }
}

// The same, of just the moves that come before `next_card` at `place`.
spec fn leads(
  row: [Scene],
  secrets: Secrets,
  choice: Move?,
  most: Int,
  place: Int,
  next_card: Int,
) -> Bool {
  as_it_stands = facts_true(row, secrets.ending)
  (if choice is some(best) {
    fits(row, secrets, best.card, best.position)
      and most == worth(row, secrets, best.card, best.position)
      and most >= as_it_stands
      and (best.position < place or (best.position == place and best.card < next_card))
  } else {
    most == as_it_stands - 1
  })
    and every position in 0..row.size + 1 {
      every card in 0..secrets.hand.size {
        position > place
          or (position == place and card >= next_card)
          or not fits(row, secrets, card, position)
          or worth(row, secrets, card, position) < most
          or (worth(row, secrets, card, position) == most
            and (choice is not some(best)
              or position > best.position
              or (position == best.position and card >= best.card)))
      }
    }
}

spec fn fits(row: [Scene], secrets: Secrets, card: Int, position: Int) -> Bool {
  0 <= card < secrets.hand.size
    and 0 <= position <= row.size
    and makes_sense(with_scene(row, position, secrets.hand[card]))
}

spec fn worth(row: [Scene], secrets: Secrets, card: Int, position: Int) -> Int {
  scene = secrets.hand.get(card) else return 0
  facts_true(with_scene(row, position, scene), secrets.ending)
}

spec fn facts_true(row: [Scene], ending: Ending) -> Int {
  ending.facts.count(fact => is_true_before(row, 2 * row.size, fact))
}
