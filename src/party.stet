// The players at one table, their game, and what each of them is told.
part party/seating, party/rules, party/secrecy

import codec
import rate_limit { Bucket }
import sha256
import ./allowance { join_limit, rejoin_limit, talk_limit }
import ./command { Action, Move, Name, Remark }
import ./deck
import ./endings
import ./game { Foul, Game, max_players, min_players, shuffled }
import ./mail { GuestId, Letter, Refused, inbox }
import ./refusals
import ./ride { Break }
import ./robot
import ./show

const thinking_time = 2m  // After this, the others may skip a player's turn.

// During a game, a seat outlasts its guest. It's `away` if the connection was lost, and then the
// key brings its player back. If the player gave it up, a robot is its `stand_in` until the game
// ends. A `robot` had no guest, and its key is empty. No key opens a robot's seat of either kind.
type Presence = here(GuestId) | away | stand_in | robot

data Member { name: Name, key: Text, presence: Presence, rejoins: Bucket, talk: Bucket }

fn Member.new(take name: Name, take key: Text, presence: Presence, now: MonotonicTime) -> Member {
  Member {
    name,
    key,
    presence,
    rejoins: Bucket.full(rejoin_limit, now),
    talk: Bucket.full(talk_limit, now),
  }
}

fn Member.is_person(self) -> Bool { @presence is :here(_) | :away }

fn Member.answers_to(self, key: Str) -> Bool { @is_person() and sha256.constant_time_eq(@key, key) }

fn Member.label(self) -> Text {
  if @presence is :robot { show.robot_label(@name) } else { @name }
}

pub type Party {
  table_name: Name,
  members: List<Member> = [],  // in the order that they sat down
  game: Game? = none,
  robot_turns: List<robot.Turn> = [],  // those that followed the last deal or person's move
  movers: List<Text> = [],             // the people who have played or passed since the deal
  turn_began: MonotonicTime,
  joins: Bucket,
}
  claim @members.size <= max_players
  claim are_distinct(@members)
  // During a game, each member has one seat, and each seat has a member.
  claim if @game is some(game) and not game.is_over() {
    is_permutation(game.names, @members.map(member => member.name))
  }
  // Only a deal or a move changes the game or restarts the two minutes. Coming and going can't,
  // except that a stand-in moves at once.
  claim every method except [leave, act, start, play, pass, skip, advance_game, running_game] {
    identical(@game, old @game) and @turn_began == old @turn_began
  }
  // Nor can coming and going change who has moved.
  claim every method except [act, start, play, pass, running_game] { @movers == old @movers }
  // A game never waits for a robot. This one method only lends the game to the others.
  claim every method except [running_game] {
    (old self).waits_for_robot() or not @waits_for_robot()
  }

pub fn Party.new(take table_name: Name, now: MonotonicTime) -> Party {
  claim every name: Name { result.has_seat_for(name, now) }
  claim not result.waits_for_robot()

  Party { table_name, turn_began: now, joins: Bucket.full(join_limit, now) }
}

// Nobody is here, and nobody can come back. Robots don't count.
pub fn Party.is_abandoned(self) -> Bool { not @members.any(member => member.is_person()) }

pub fn Party.has_guests(self) -> Bool { @members.any(member => member.presence is :here(_)) }

pub fn Party.has_guest(self, guest: GuestId) -> Bool {
  @members.any(member => member.presence == :here(guest))
}

fn Party.is_playing(self) -> Bool {
  claim result == (@game is some(game) and game.whose_turn() is not none)

  @game is some(game) and not game.is_over()
}

pub fn Party.has_seat_with(self, key: Str) -> Bool {
  claim result == (@seat_with_key(key) is not none)

  @members.any(member => member.answers_to(key))
}

// The keys of those who will have finished the game if it ends now, or as `leaver` leaves. Between
// games, there are none.
pub fn Party.keys_in_play(self, leaver: GuestId? = none) -> List<Text> {
  claim every key: Text {
    result.has(key)
      == (@is_playing() and any member in @members {
        member.key == key
          and (member.presence is :away or (member.presence is :here(guest) and leaver != guest))
      })
  }

  if not @is_playing() { return [] }
  @members
    .filter(
      member => member.is_person() and not (member.presence is :here(guest) and leaver == guest)
    )
    .map(member => member.key)
}

// The story and verdicts as the table read them, from the end of a game until the next deal.
pub fn Party.finished_story(self) -> Text? {
  claim (result is not none) == (@game is not none and not @is_playing())

  if @game is some(game) and game.is_over() { show.overview(game) } else { none }
}

pub fn Party.say(
  edit self,
  edit mail: List<Letter>,
  guest: GuestId,
  remark: Remark,
  now: MonotonicTime,
) {
  spec before = old self
  spec shown = "{before.name_of(guest)} says: {remark}"
  claim succeeds == before.may_say(guest, shown.size, now)
  claim if fails { identical(self, before) and mail == old mail }

  // Each person who is here is sent that one line, and no other guest is sent anything.
  claim if succeeds { before.has_told_all(old mail, mail, shown) }

  // Nothing changes but the speaker's own allowance.
  claim identical(self, Party { ..before, members: @members })
  claim any at, member in before.members {
    member.presence == :here(guest)
      and @members == before.members.with_item_at(at, Member { ..member, talk: @members[at].talk })
  }

  edit speaker = @members[@position_of(guest)]
  line = show.said(speaker.name, remark)
  speaker.talk = allowance.after_talk(speaker.talk, line.size, now)
  @tell_all(edit mail, line)
}

pub fn Party.act(
  edit self,
  edit mail: List<Letter>,
  guest: GuestId,
  action: Action,
  now: MonotonicTime,
) {
  spec before = old self
  spec changes_turn = action is :start | :play(_) | :pass | :skip

  // Looking, or being refused, costs nothing and gains no time.
  claim if fails or not changes_turn { identical(self, before) }
  claim if fails { mail == old mail }
  claim if succeeds and changes_turn and @is_playing() { @turn_began == now }

  claim if succeeds and changes_turn { @has_kept_seats(before.members) }

  // Who may do what.
  claim if action is :start {
    succeeds == (not before.is_playing() and before.members.size >= 3)
  }

  claim if action is :pass { succeeds == before.is_turn_of(guest) }
  claim if action is :skip { succeeds == before.may_skip(guest, now) }
  claim if action is :play(move) {
    succeeds == (before.is_turn_of(guest) and before.after_play(move) is not none)
  }

  // A move is made for the seat whose turn it is, and then only robots move.
  claim if succeeds and action is :play(move) {
    before.after_play(move) is some(moved) and @has_let_robots_play(moved, before.members)
  }

  claim if succeeds and action is :pass | :skip {
    before.game is some(was) and any moved: Game {
      moved.follows_pass(was) and @has_let_robots_play(moved, before.members)
    }
  }

  claim if succeeds and action is :play(_) | :pass | :skip {
    @turns_taken() == before.turns_taken() + 1 + @robot_turns.size
  }

  // Only a player's own play or pass counts as their move, and only until the next deal.
  claim if succeeds {
    every name: Text {
      @movers.has(name) == match action {
        :start => false
        :play(_) | :pass => before.movers.has(name) or name == before.name_of(guest)
        else => before.movers.has(name)
      }
    }
  }

  // Steps toward the proofs in secrecy.stet.
  claim if action is :start and fails Refused(refused) { before.reason_not_to_start() == refused }

  claim if succeeds and changes_turn {
    @has_announced(old mail, mail, @headline(before, guest, action), is_deal: action is :start)
  }

  name = @members[@position_of(guest)].name
  {
    match action {
      :start => @start(edit mail, name, now)
      :ride => @tell(edit mail, name, show.overview(@game else fail refusals.no_game()))
      :hand => @tell(edit mail, name, show.private_view(@running_game(), @seat_of(name)))
      :preview(move) => @tell(edit mail, name, @preview(name, move))
      :play(move) => @play(edit mail, name, move, now)
      :pass => @pass(edit mail, name, now)
      :skip => @skip(edit mail, name, now)
    }
  } catch e {
    fail match e {
      Break(broken) => refusals.breaks_ride(broken)
      Foul(foul) => refusals.against_rules(foul)
      Refused(refused) => refused
    }
  }
}

fn Party.start(edit self, edit mail: List<Letter>, dealer: Str, now: MonotonicTime) {
  claim if succeeds { @has_kept_seats(old @members) }
  claim if succeeds {
    @game is some(game)
      and @has_announced(old mail, mail, show.dealt(dealer, game.names), is_deal: true)
  }

  claim if succeeds {
    any dealt: Game {
      dealt.turns_taken == 0
        and dealt.ride.scenes.is_empty()
        and @has_let_robots_play(dealt, old @members)
    }
  }

  claim succeeds == (not (old self).is_playing() and (old @members).size >= 3)
  claim if fails Refused(refused) { (old self).reason_not_to_start() == refused }
  claim if fails { identical(self, old self) and mail == old mail } else { @turn_began == now }
  claim if succeeds { @movers.is_empty() }

  if @reason_not_to_start() is some(refused) { fail refused }
  names: List<Text> = shuffled(@members.map(member => member.name))
  game = Game.deal(names, shuffled(deck.scenes), shuffled(endings.all))
  @game = game
  @movers.clear()
  @advance_game(edit mail, show.dealt(dealer, game.names), now, is_deal: true)
}

fn Party.reason_not_to_start(self) -> Refused? {
  if @is_playing() { return refusals.already_started() }
  if @members.size >= min_players { return none }
  refusals.too_few_players(@table_name, labels(@members))
}

fn Party.preview(self, name: Str, move: Move) -> Text {
  seat = @seat_of(name)
  game = @running_game()
  ride = game.preview(seat, move.card, move.position)
  show.preview(ride, game.secrets_of(seat).ending)
}

fn Party.play(edit self, edit mail: List<Letter>, name: Str, move: Move, now: MonotonicTime) {
  claim if succeeds { @has_kept_seats(old @members) }
  claim if succeeds {
    @has_announced(old mail, mail, @insertion_line(name, move.position), is_deal: false)
  }

  seat = @seat_of(name)
  edit game = @running_game()
  game.play(seat, move.card, move.position)
  @movers.push_unique(name)
  @advance_game(edit mail, show.inserted(name, game.ride.scenes[move.position], move.position), now)
}

fn Party.pass(edit self, edit mail: List<Letter>, name: Str, now: MonotonicTime) {
  claim if succeeds { @has_kept_seats(old @members) }
  claim if succeeds {
    @has_announced(old mail, mail, show.passed(name), is_deal: false)
  }

  seat = @seat_of(name)
  @running_game().pass(seat)
  @movers.push_unique(name)
  @advance_game(edit mail, show.passed(name), now)
}

fn Party.skip(edit self, edit mail: List<Letter>, name: Str, now: MonotonicTime) {
  claim if succeeds { @has_kept_seats(old @members) }
  claim if succeeds {
    old @game is some(game)
      and game.whose_turn() is some(seat)
      and @has_announced(old mail, mail, show.skipped(name, game.names[seat]), is_deal: false)
  }

  seat = @running_game().whose_turn() else panic("a running game has a turn")
  slow = @running_game().names[seat]
  if slow == name { fail refusals.own_turn() }
  time_left = thinking_time - (now - @turn_began)
  if @presence_of(slow) is some(:here(_)) and time_left > 0s {
    fail refusals.still_thinking(slow, time_left)
  }

  @running_game().pass(seat)
  @advance_game(edit mail, show.skipped(name, slow), now)
}

// Does all that follows a deal or a move. It tells the table the headline, moves for the robots and
// restarts the two minutes. Then it prompts the next person, or, if the game is over, frees the
// seats of those who are away or have left, and tells the story.
fn Party.advance_game(
  edit self,
  edit mail: List<Letter>,
  headline: Text,
  now: MonotonicTime,
  is_deal: Bool = false,
) {
  claim old @game is some(moved) and @has_let_robots_play(moved, old @members)
  claim @game is some(game)
    and old @game is some(moved)
    and game.turns_taken == moved.turns_taken + @robot_turns.size
    and robot.row_before(game.ride.scenes, @robot_turns) == moved.ride.scenes
  claim not @waits_for_robot()
  claim @turn_began == now and @movers == old @movers
  claim @has_kept_seats(old @members)
  claim every guest: GuestId { @has_guest(guest) == (old self).has_guest(guest) }
  claim @has_announced(old mail, mail, headline, is_deal)

  @tell_all(edit mail, headline)
  edit game = @game else panic("a game was dealt")
  @robot_turns = robot.take_turns(edit game, robots_and_stand_ins(@members))
  @turn_began = now
  if not @is_playing() {
    @members.retain(member => member.presence is :here(_) | :robot)
  }

  mail.append(@turn_news(is_deal))
}

fn Party.turn_news(self, is_deal: Bool) -> List<Letter> {
  game = @game else panic("a game was dealt")
  var mail = List<Letter>()
  if not @robot_turns.is_empty() { @tell_all(edit mail, robot.lines(@robot_turns)) }
  @tell_all(edit mail, "\n{show.overview(game)}")
  if game.whose_turn() is some(seat) {
    name = game.names[seat]
    if @presence_of(name) is not some(:here(_)) { @tell_all(edit mail, show.skip_hint(name)) }
    @tell(edit mail, name, "\n{show.private_view(game, seat)}")
    if is_deal { mail.append(@first_hands(game)) }
  } else {
    @tell_all(edit mail, show.replay_hint)
  }

  mail
}

// The first person's cards come with the turn, and only robots sit before them, so this is for
// those who sit after.
fn Party.first_hands(self, game: Game) -> List<Letter> {
  proved require game.names.all_distinct(name => name)
  claim @has_sent_hands(result, game, game.names.size)

  var mail = List<Letter>()
  for seat in game.turns_taken + 1..game.names.size {
    @tell(edit mail, game.names[seat], "\n{show.private_view(game, seat)}")
  }

  mail
}

fn Party.running_game(self) -> edit Game fails Refused {
  if edit @game is some(game) and not game.is_over() { return game }
  fail refusals.no_game()
}

fn Party.seat_of(self, name: Str) -> Int { @running_game().seat_of(name) }

fn Party.position_of(self, guest: GuestId) -> Int {
  @members.find_where(member => member.presence == :here(guest))
    else panic("the guest is at this table")
}

fn Party.presence_of(self, name: Str) -> Presence? {
  @members.first_where(member => member.name == name)?.presence
}

fn robots_and_stand_ins(members: [Member]) -> List<Text> {
  claim every name: Text {
    result.has(name) == any member in members {
      member.name == name and member.presence is :robot | :stand_in
    }
  }

  members.filter(member => not member.is_person()).map(member => member.name)
}

fn labels(members: [Member]) -> List<Text> { members.map(member => member.label()) }

fn Party.tell(self, edit mail: List<Letter>, name: Str, text: Str) {
  claim every guest: GuestId {
    inbox(mail, guest)
      == inbox(old mail, guest) + if @is_seated_as(guest, name) { [text] } else { [] }
  }

  member = @members.first_where(each => each.name == name) else panic("players keep their seats")
  if member.presence is :here(guest) { mail.push(Letter { to: guest, text }) }
}

fn Party.tell_all(self, edit mail: List<Letter>, text: Str) {
  claim every guest: GuestId {
    inbox(mail, guest) == inbox(old mail, guest) + if @has_guest(guest) { [text] } else { [] }
  }

  for at, member in @members {
    invariant every guest: GuestId {
      inbox(mail, guest)
        == inbox(old mail, guest)
          + if any earlier in @members[..at] { earlier.presence == :here(guest) } {
            [text]
          } else {
            []
          }
    }

    @tell(edit mail, member.name, text)
  }
}
