// One game: the hands, the turns and the verdict. Seats, cards and positions all count from 0.
import ./endings { Ending }
import ./ride { Break, Ride, Scene, is_first_break, is_true_before, makes_sense }

pub const min_players = 3
pub const max_players = 6
pub const hand_size = 5
const min_turns = 12  // The last round is finished, so that everyone has as many turns.

// What only its player may see until the game is over.
pub data Secrets { hand: List<Scene>, ending: Ending }

pub type Game {
  pub readonly names: List<Text>,
  secrets: List<Secrets>,
  pile: List<Scene>,
  pub readonly ride: Ride = Ride(),
  pub readonly turns_taken: Int = 0,
}
  claim min_players <= @names.size <= max_players and @secrets.size == @names.size
  claim @turns_taken >= 0

pub type Foul = game_over | not_your_turn | no_such_card | no_such_position

// Deals from the front of `cards` and `endings`, so the caller has to shuffle them.
pub fn Game.deal(take names: List<Text>, cards: [Scene], endings: [Ending]) -> Game {
  require min_players <= names.size <= max_players
  require cards.size >= names.size * hand_size and endings.size >= names.size
  claim result.names == old names and result.ride.scenes.is_empty()
  claim result.turns_taken == 0 and result.whose_turn() == 0
  claim every seat, secrets in result.secrets {
    secrets.hand == cards[seat * hand_size..(seat + 1) * hand_size]
      and secrets.ending == endings[seat]
  }

  claim result.pile == cards[names.size * hand_size..]
  claim every scene: Scene { result.copies_of(scene) == cards.count_of(scene) }

  secrets = List.filled_by(names.size, seat => Secrets {
    hand: copy cards[seat * hand_size..(seat + 1) * hand_size],
    ending: endings[seat],
  })

  pile = copy cards[names.size * hand_size..]
  Game { names, secrets, pile }
}

pub fn shuffled<T: Copy>(items: [T]) -> List<T> {
  claim is_permutation(result, items)

  var mixed = List<T>()
  for item in items { mixed.insert(Random.below(mixed.size + 1), item) }
  mixed
}

pub fn Game.rounds(self) -> Int { min_turns.ceil_div(@names.size) }

// The round that's being played, counting from 1.
pub fn Game.round(self) -> Int { @turns_taken / @names.size + 1 }

pub fn Game.is_over(self) -> Bool {
  // The game ends with the first whole round that brings it to 12 turns.
  claim result == (@turns_taken >= if @names.size == 5 { 15 } else { 12 })

  @turns_taken >= @rounds() * @names.size
}

pub fn Game.whose_turn(self) -> Int? {
  claim (result is none) == @is_over()
  claim if result is some(seat) { 0 <= seat < @names.size }

  // Each round gives one turn to each seat, in order.
  claim if result is some(seat) { @turns_taken == (@round() - 1) * @names.size + seat }

  if @is_over() { none } else { @turns_taken % @names.size }
}

pub fn Game.seat_of(self, name: Str) -> Int {
  @names.find_where(each => each == name) else panic("nobody joins during a game")
}

pub fn Game.secrets_of(self, seat: Int) -> read Secrets {
  claim result == @secrets[seat]

  @secrets[seat]
}

// The ride as it would be if this card were played. Anyone may ask, on any turn.
pub fn Game.preview(self, seat: Int, card: Int, position: Int) -> Ride fails Foul | Break {
  require 0 <= seat < @names.size
  spec hand = @secrets[seat].hand
  spec row = @ride.scenes
  spec may_try = 0 <= card < hand.size and 0 <= position <= row.size
  claim succeeds == (may_try and makes_sense(with_scene(row, position, hand[card])))
  claim if succeeds { result.scenes == with_scene(row, position, hand[card]) }
  claim if fails Foul(_) { not may_try }
  claim if fails Break(broken) {
    may_try and is_first_break(with_scene(row, position, hand[card]), broken)
  }

  scene = @secrets[seat].hand.get(card) else fail Foul.no_such_card
  if not (0 <= position <= @ride.scenes.size) { fail Foul.no_such_position }
  var ride = @ride
  ride.insert(position, scene)
  ride
}

// Moves a card from the player's hand into the ride, and draws another if there are any.
pub fn Game.play(edit self, seat: Int, card: Int, position: Int) fails Foul | Break {
  require 0 <= seat < @names.size
  spec hand = (old @secrets)[seat].hand
  spec row = (old @ride).scenes
  spec may_try =
    (old self).whose_turn() == seat and 0 <= card < hand.size and 0 <= position <= row.size
  claim succeeds == (may_try and makes_sense(with_scene(row, position, hand[card])))
  claim if fails { identical(self, old self) }
  claim if fails Foul(foul) { not may_try and foul == (old self).foul_of(seat, card) }
  claim if fails Break(broken) {
    may_try and is_first_break(with_scene(row, position, hand[card]), broken)
  }

  claim if succeeds {
    @ride.scenes == with_scene(row, position, hand[card]) and @turns_taken == old @turns_taken + 1
  }

  spec drawn = min(1, (old @pile).size)
  claim if succeeds {
    @secrets[seat].hand == hand.without(card) + (old @pile)[..drawn]
      and @pile == (old @pile)[drawn..]
  }

  claim every scene: Scene { @copies_of(scene) == (old self).copies_of(scene) }
  claim if succeeds { @turn_follows(seat) }
  claim @keeps_secrets(old self, seat)

  @check_turn(seat)
  @ride = @preview(seat, card, position)
  edit held = @secrets[seat].hand
  _ = held.remove(card)
  if not @pile.is_empty() { held.push(@pile.remove(0)) }
  @turns_taken += 1
}

// Spends the turn on a new hand. Then the pile is shuffled, so that the old one can't be followed.
pub fn Game.pass(edit self, seat: Int) fails Foul {
  claim succeeds == ((old self).whose_turn() == seat)
  claim if fails Foul(foul) { foul == (old self).foul_of(seat, 0) }

  claim if fails { identical(self, old self) } else { @turns_taken == old @turns_taken + 1 }
  claim @ride.scenes == (old @ride).scenes
  claim if succeeds { @follows_pass(old self) }
  claim every scene: Scene { @copies_of(scene) == (old self).copies_of(scene) }
  claim if succeeds { @turn_follows(seat) }
  claim @keeps_secrets(old self, seat)

  @check_turn(seat)
  hand = @secrets[seat].hand
  cards = @pile + hand
  @pile = shuffled(cards[hand.size..])
  @secrets[seat].hand = copy cards[..hand.size]
  @turns_taken += 1
}

fn Game.check_turn(self, seat: Int) fails Foul {
  turn = @whose_turn() else fail Foul.game_over
  if seat != turn { fail Foul.not_your_turn }
}

pub data Verdict { name: Text, ending: Ending, came_true: Bool }

// Everyone's ending, in the order of their seats, once the game is over.
pub fn Game.verdicts(self) -> List<Verdict>? {
  claim (result is not none) == @is_over()
  claim if result is some(verdicts) {
    verdicts.size == @names.size and every seat, verdict in verdicts {
      verdict.name == @names[seat]
        and verdict.ending == @secrets[seat].ending
        and verdict.came_true == ends_with(@ride.scenes, verdict.ending)
    }
  }

  if not @is_over() { return none }
  List.filled_by(@names.size, seat => {
    ending = @secrets[seat].ending
    Verdict { name: @names[seat], ending, came_true: comes_true(ending, @ride) }
  })
}

pub fn comes_true(ending: Ending, ride: Ride) -> Bool {
  claim result == ends_with(ride.scenes, ending)

  castle = ride.castle_at_end()
  ending.facts.all(fact => castle.has(fact))
}

spec fn ends_with(scenes: [Scene], ending: Ending) -> Bool {
  every fact in ending.facts { is_true_before(scenes, 2 * scenes.size, fact) }
}

pub spec fn with_scene(row: [Scene], position: Int, scene: Scene) -> [Scene] {
  if 0 <= position <= row.size { row[..position] + [scene] + row[position..] } else { row }
}

// The game as it would be if the player whose turn it is made this move. Only claims call this.
pub fn Game.after_play(self, card: Int, position: Int) -> Game? {
  var game = self
  game.play(try @whose_turn(), card, position) catch _ { return none }
  game
}

// What a player is told of a move that's against the rules.
spec fn Game.foul_of(self, seat: Int, card: Int) -> Foul {
  turn = @whose_turn() else return :game_over
  if seat != turn { return :not_your_turn }
  if 0 <= card < @secrets[seat].hand.size { :no_such_position } else { :no_such_card }
}

// How many of this card there are in the hands, the pile and the ride together.
spec fn Game.copies_of(self, scene: Scene) -> Int {
  @secrets.sum(each => each.hand.count_of(scene))
    + @pile.count_of(scene)
    + @ride.scenes.count_of(scene)
}

// The player whose turn it was put their hand under the pile, and drew as many from the top. Apart
// from the turn and the order of the pile, nothing else has changed.
pub spec fn Game.follows_pass(self, before: Game) -> Bool {
  seat = before.whose_turn() else return false
  given_up = before.secrets[seat].hand
  cards = before.pile + given_up
  @keeps_secrets(before, seat)
    and @secrets[seat].hand == cards[..given_up.size]
    and is_permutation(@pile, cards[given_up.size..])
    and @ride == before.ride
    and @turns_taken == before.turns_taken + 1
}

// The turn goes to the next seat, and from the last back to the first. Only the last seat's move
// can end the game, so nobody has fewer turns than another.
spec fn Game.turn_follows(self, mover: Int) -> Bool {
  if mover + 1 < @names.size { return @whose_turn() == mover + 1 }
  @is_over() or @whose_turn() == 0
}

// A player's move changes nobody's seat or ending, and nobody else's hand.
spec fn Game.keeps_secrets(self, before: Game, mover: Int) -> Bool {
  @names == before.names and every seat in 0..@names.size {
    @secrets[seat].ending == before.secrets[seat].ending
      and (seat == mover or @secrets[seat].hand == before.secrets[seat].hand)
  }
}
