// Dealing a table's game, looking at it and taking its turns.
part of party

const thinking_time = 2m  // After this, the others may skip a player's turn.

pub fn Party.act(
  edit self,
  edit mail: List<Letter>,
  guest: GuestId,
  action: Action,
  now: MonotonicTime,
) {
  spec before = old self
  spec changes_turn = action is :start | :play(_) | :pass | :skip

  // Looking, or being refused, costs nothing and gains no time.
  claim if fails or not changes_turn { identical(self, before) }
  claim if fails { mail == old mail }
  claim if succeeds and changes_turn and @is_playing() { @turn_began == now }

  claim if succeeds and changes_turn { @has_kept_seats(before.members) }

  // Who may do what.
  claim if action is :start {
    succeeds == (not before.is_playing() and before.members.size >= 3)
  }

  claim if action is :pass { succeeds == before.is_turn_of(guest) }
  claim if action is :skip { succeeds == before.may_skip(guest, now) }
  claim if action is :play(move) {
    succeeds == (before.is_turn_of(guest) and before.after_play(move) is not none)
  }

  // A move is made for the seat whose turn it is, and then only robots move.
  claim if succeeds and action is :play(move) {
    before.after_play(move) is some(moved) and @has_let_robots_play(moved, before.members)
  }

  claim if succeeds and action is :pass | :skip {
    before.game is some(was) and any moved: Game {
      moved.follows_pass(was) and @has_let_robots_play(moved, before.members)
    }
  }

  claim if succeeds and action is :play(_) | :pass | :skip {
    @turns_taken() == before.turns_taken() + 1 + @robot_turns.size
  }

  // Only a player's own play or pass counts as their move, and only until the next deal.
  claim if succeeds {
    every name: Text {
      @movers.has(name) == match action {
        :start => false
        :play(_) | :pass => before.movers.has(name) or name == before.name_of(guest)
        else => before.movers.has(name)
      }
    }
  }

  // Steps toward the proofs in secrecy.stet.
  claim if action is :start and fails Refused(refused) { before.reason_not_to_start() == refused }

  claim if succeeds and changes_turn {
    @has_announced(old mail, mail, @headline(before, guest, action), is_deal: action is :start)
  }

  name = @members[@position_of(guest)].name
  {
    match action {
      :start => @start(edit mail, name, now)
      :ride => @tell(edit mail, name, show.overview(@game else fail refusals.no_game()))
      :hand => @tell(edit mail, name, show.private_view(@running_game(), @seat_of(name)))
      :preview(move) => @tell(edit mail, name, @preview(name, move))
      :play(move) => @play(edit mail, name, move, now)
      :pass => @pass(edit mail, name, now)
      :skip => @skip(edit mail, name, now)
    }
  } catch e {
    fail match e {
      Break(broken) => refusals.breaks_ride(broken)
      Foul(foul) => refusals.against_rules(foul)
      Refused(refused) => refused
    }
  }
}

fn Party.start(edit self, edit mail: List<Letter>, dealer: Str, now: MonotonicTime) {
  claim if succeeds { @has_kept_seats(old @members) }
  claim if succeeds {
    @game is some(game)
      and @has_announced(old mail, mail, show.dealt(dealer, game.names), is_deal: true)
  }

  claim if succeeds {
    any dealt: Game {
      dealt.turns_taken == 0
        and dealt.ride.scenes.is_empty()
        and @has_let_robots_play(dealt, old @members)
    }
  }

  claim succeeds == (not (old self).is_playing() and (old @members).size >= 3)
  claim if fails Refused(refused) { (old self).reason_not_to_start() == refused }
  claim if fails { identical(self, old self) and mail == old mail } else { @turn_began == now }
  claim if succeeds { @movers.is_empty() }

  if @reason_not_to_start() is some(refused) { fail refused }
  names: List<Text> = shuffled(@members.map(member => member.name))
  game = Game.deal(names, shuffled(deck.scenes), shuffled(endings.all))
  @game = game
  @movers.clear()
  @advance_game(edit mail, show.dealt(dealer, game.names), now, is_deal: true)
}

fn Party.reason_not_to_start(self) -> Refused? {
  if @is_playing() { return refusals.already_started() }
  if @members.size >= min_players { return none }
  refusals.too_few_players(@table_name, labels(@members))
}

fn Party.preview(self, name: Str, move: Move) -> Text {
  seat = @seat_of(name)
  game = @running_game()
  ride = game.preview(seat, move.card, move.position)
  show.preview(ride, game.secrets_of(seat).ending)
}

fn Party.play(edit self, edit mail: List<Letter>, name: Str, move: Move, now: MonotonicTime) {
  claim if succeeds { @has_kept_seats(old @members) }
  claim if succeeds {
    @has_announced(old mail, mail, @insertion_line(name, move.position), is_deal: false)
  }

  seat = @seat_of(name)
  edit game = @running_game()
  game.play(seat, move.card, move.position)
  @movers.push_unique(name)
  @advance_game(edit mail, show.inserted(name, game.ride.scenes[move.position], move.position), now)
}

fn Party.pass(edit self, edit mail: List<Letter>, name: Str, now: MonotonicTime) {
  claim if succeeds { @has_kept_seats(old @members) }
  claim if succeeds {
    @has_announced(old mail, mail, show.passed(name), is_deal: false)
  }

  seat = @seat_of(name)
  @running_game().pass(seat)
  @movers.push_unique(name)
  @advance_game(edit mail, show.passed(name), now)
}

fn Party.skip(edit self, edit mail: List<Letter>, name: Str, now: MonotonicTime) {
  claim if succeeds { @has_kept_seats(old @members) }
  claim if succeeds {
    old @game is some(game)
      and game.whose_turn() is some(seat)
      and @has_announced(old mail, mail, show.skipped(name, game.names[seat]), is_deal: false)
  }

  seat = @running_game().whose_turn() else panic("a running game has a turn")
  slow = @running_game().names[seat]
  if slow == name { fail refusals.own_turn() }
  time_left = thinking_time - (now - @turn_began)
  if @presence_of(slow) is some(:here(_)) and time_left > 0s {
    fail refusals.still_thinking(slow, time_left)
  }

  @running_game().pass(seat)
  @advance_game(edit mail, show.skipped(name, slow), now)
}

// Does all that follows a deal or a move. It tells the table the headline, moves for the robots and
// restarts the two minutes. Then it prompts the next person, or, if the game is over, frees the
// seats of those who are away or have left, and tells the story.
fn Party.advance_game(
  edit self,
  edit mail: List<Letter>,
  headline: Text,
  now: MonotonicTime,
  is_deal: Bool = false,
) {
  claim old @game is some(moved) and @has_let_robots_play(moved, old @members)
  claim @game is some(game)
    and old @game is some(moved)
    and game.turns_taken == moved.turns_taken + @robot_turns.size
    and robot.row_before(game.ride.scenes, @robot_turns) == moved.ride.scenes
  claim not @waits_for_robot()
  claim @turn_began == now and @movers == old @movers
  claim @has_kept_seats(old @members)
  claim every guest: GuestId { @has_guest(guest) == (old self).has_guest(guest) }
  claim @has_announced(old mail, mail, headline, is_deal)

  @tell_all(edit mail, headline)
  edit game = @game else panic("a game was dealt")
  @robot_turns = robot.take_turns(edit game, robots_and_stand_ins(@members))
  @turn_began = now
  if not @is_playing() {
    @members.retain(member => member.presence is :here(_) | :robot)
  }

  mail.append(@turn_news(is_deal))
}

fn Party.turn_news(self, is_deal: Bool) -> List<Letter> {
  game = @game else panic("a game was dealt")
  var mail = List<Letter>()
  if not @robot_turns.is_empty() { @tell_all(edit mail, robot.lines(@robot_turns)) }
  @tell_all(edit mail, "\n{show.overview(game)}")
  if game.whose_turn() is some(seat) {
    name = game.names[seat]
    if @presence_of(name) is not some(:here(_)) { @tell_all(edit mail, show.skip_hint(name)) }
    @tell(edit mail, name, "\n{show.private_view(game, seat)}")
    if is_deal { mail.append(@first_hands(game)) }
  } else {
    @tell_all(edit mail, show.replay_hint)
  }

  mail
}

// The first person's cards come with the turn, and only robots sit before them, so this is for
// those who sit after.
fn Party.first_hands(self, game: Game) -> List<Letter> {
  proved require game.names.all_distinct(name => name)
  claim @has_sent_hands(result, game, game.names.size)

  var mail = List<Letter>()
  for seat in game.turns_taken + 1..game.names.size {
    @tell(edit mail, game.names[seat], "\n{show.private_view(game, seat)}")
  }

  mail
}

fn Party.running_game(self) -> edit Game fails Refused {
  if edit @game is some(game) and not game.is_over() { return game }
  fail refusals.no_game()
}

fn Party.seat_of(self, name: Str) -> Int { @running_game().seat_of(name) }

fn robots_and_stand_ins(members: [Member]) -> List<Text> {
  claim every name: Text {
    result.has(name) == any member in members {
      member.name == name and member.presence is :robot | :stand_in
    }
  }

  members.filter(member => not member.is_person()).map(member => member.name)
}
