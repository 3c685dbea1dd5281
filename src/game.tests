import random
import ./deck

pub type Players = Int where min_players <= it <= max_players

fn shuffled_game(players: Players, edit rng: random.Rng) -> Game {
  Game.deal(
    List.filled_by(players, seat => "player{seat}"),
    rng.sample(deck.scenes, deck.scenes.size),
    rng.sample(endings.all, players),
  )
}

// The first seat holds The Tiptoeing Thief, The Mighty Snore, and then The Sleepwalker.
fn unshuffled_game() -> Game { Game.deal(["Ann", "Bob", "Cy"], deck.scenes, endings.all) }

fn Game.titles(self) -> List<Text> {
  cards = @pile + @ride.scenes + @secrets.flat_map(each => each.hand)
  cards.map(card => card.title).sorted()
}

test "a move has to be in turn, with a card that's held and a place that exists" {
  var game = unshuffled_game()
  expect game.play(1, 0, 0) fails Foul.not_your_turn
  expect game.pass(2) fails Foul.not_your_turn
  expect game.play(0, each(-1, 5), 0) fails Foul.no_such_card
  expect game.play(0, 0, each(-1, 1)) fails Foul.no_such_position
  game.play(0, 0, 0)
  expect game.whose_turn() == 1
  expect game.secrets_of(0).hand == deck.scenes[1..5] + [deck.scenes[15]]
}

test "a shuffle gives each order as often as any other" {
  var counts = Map<List<Int>, Int>()
  for _ in 0..24_000 { counts.increment(shuffled([1, 2, 3])) }
  expect counts.size == 6 and counts.all((_, count) => 3700 < count < 4300)
}

test "passing brings a whole new hand" {
  var game = unshuffled_game()
  game.pass(0)
  expect game.secrets_of(0).hand == deck.scenes[15..20]
}

test "a game in which everyone passes ends, and nobody wins" {
  var game = unshuffled_game()
  for turn in 0..12 {
    expect game.verdicts() is none
    game.pass(turn % 3)
  }

  expect game.pass(0) fails Foul.game_over
  expect game.verdicts()?.map(verdict => verdict.came_true) == [false, false, false]
}

test "no card is lost or doubled, and each turn has a full hand" (players: Players, seed: u32) {
  var rng = random.new(seed)
  var game = shuffled_game(players, edit rng)
  titles = deck.scenes.map(card => card.title).sorted()
  while game.whose_turn() is some(seat) {
    expect game.secrets_of(seat).hand.size == hand_size
    for _ in 0..10 {
      game.play(seat, rng.below(hand_size), rng.below(game.ride.scenes.size + 1)) catch Break(_) {
        continue
      }

      break
    }

    if game.whose_turn() == seat { game.pass(seat) }
    expect game.titles() == titles
  }
}

// README.md gives this limit.
test "a pile of five cards, after a pass, is just the hand that was given up" {
  var game = Game.deal(["Ann", "Bob", "Cy"], deck.scenes[..20], endings.all)
  for seat in 0..2 { game.pass(seat) }
  expect Set.of(game.secrets_of(1).hand) == Set.of(deck.scenes[..5])
}
