// The players at one table, their game, and how news and talk reach them. The other commands are in
// the parts.
part party/seating, party/turns, party/rules, party/secrecy

import codec
import rate_limit { Bucket }
import sha256
import ./allowance { join_limit, rejoin_limit, talk_limit }
import ./command { Action, Move, Name, Remark }
import ./deck
import ./endings
import ./game { Foul, Game, max_players, min_players, shuffled }
import ./mail { GuestId, Letter, Refused, inbox }
import ./refusals
import ./ride { Break }
import ./robot
import ./show

// During a game, a seat outlasts its guest. It's `away` if the connection was lost, and then the
// key brings its player back. If the player gave it up, a robot is its `stand_in` until the game
// ends. A `robot` had no guest, and its key is empty. No key opens a robot's seat of either kind.
type Presence = here(GuestId) | away | stand_in | robot

data Member { name: Name, key: Text, presence: Presence, rejoins: Bucket, talk: Bucket }

fn Member.new(take name: Name, take key: Text, presence: Presence, now: MonotonicTime) -> Member {
  Member {
    name,
    key,
    presence,
    rejoins: Bucket.full(rejoin_limit, now),
    talk: Bucket.full(talk_limit, now),
  }
}

fn Member.is_person(self) -> Bool { @presence is :here(_) | :away }

fn Member.answers_to(self, key: Str) -> Bool { @is_person() and sha256.constant_time_eq(@key, key) }

fn Member.label(self) -> Text {
  if @presence is :robot { show.robot_label(@name) } else { @name }
}

fn labels(members: [Member]) -> List<Text> { members.map(member => member.label()) }

pub type Party {
  table_name: Name,
  members: List<Member> = [],  // in the order that they sat down
  game: Game? = none,
  robot_turns: List<robot.Turn> = [],  // those that followed the last deal or person's move
  movers: List<Text> = [],             // the people who have played or passed since the deal
  turn_began: MonotonicTime,
  joins: Bucket,
}
  claim @members.size <= max_players
  claim are_distinct(@members)
  // During a game, each member has one seat, and each seat has a member.
  claim if @game is some(game) and not game.is_over() {
    is_permutation(game.names, @members.map(member => member.name))
  }
  // Only a deal or a move changes the game or restarts the two minutes. Coming and going can't,
  // except that a stand-in moves at once.
  claim every method except [leave, act, start, play, pass, skip, advance_game, running_game] {
    identical(@game, old @game) and @turn_began == old @turn_began
  }
  // Nor can coming and going change who has moved.
  claim every method except [act, start, play, pass, running_game] { @movers == old @movers }
  // A game never waits for a robot. This one method only lends the game to the others.
  claim every method except [running_game] {
    (old self).waits_for_robot() or not @waits_for_robot()
  }

pub fn Party.new(take table_name: Name, now: MonotonicTime) -> Party {
  claim every name: Name { result.has_seat_for(name, now) }
  claim not result.waits_for_robot()

  Party { table_name, turn_began: now, joins: Bucket.full(join_limit, now) }
}

// Nobody is here, and nobody can come back. Robots don't count.
pub fn Party.is_abandoned(self) -> Bool { not @members.any(member => member.is_person()) }

pub fn Party.has_guests(self) -> Bool { @members.any(member => member.presence is :here(_)) }

pub fn Party.has_guest(self, guest: GuestId) -> Bool {
  @members.any(member => member.presence == :here(guest))
}

fn Party.is_playing(self) -> Bool {
  claim result == (@game is some(game) and game.whose_turn() is not none)

  @game is some(game) and not game.is_over()
}

pub fn Party.has_seat_with(self, key: Str) -> Bool {
  claim result == (@seat_with_key(key) is not none)

  @members.any(member => member.answers_to(key))
}

fn Party.position_of(self, guest: GuestId) -> Int {
  @members.find_where(member => member.presence == :here(guest))
    else panic("the guest is at this table")
}

fn Party.presence_of(self, name: Str) -> Presence? {
  @members.first_where(member => member.name == name)?.presence
}

// The keys of those who will have finished the game if it ends now, or as `leaver` leaves. Between
// games, there are none.
pub fn Party.keys_in_play(self, leaver: GuestId? = none) -> List<Text> {
  claim every key: Text {
    result.has(key)
      == (@is_playing() and any member in @members {
        member.key == key
          and (member.presence is :away or (member.presence is :here(guest) and leaver != guest))
      })
  }

  if not @is_playing() { return [] }
  @members
    .filter(
      member => member.is_person() and not (member.presence is :here(guest) and leaver == guest)
    )
    .map(member => member.key)
}

// The story and verdicts as the table read them, from the end of a game until the next deal.
pub fn Party.finished_story(self) -> Text? {
  claim (result is not none) == (@game is not none and not @is_playing())

  if @game is some(game) and game.is_over() { show.overview(game) } else { none }
}

pub fn Party.say(
  edit self,
  edit mail: List<Letter>,
  guest: GuestId,
  remark: Remark,
  now: MonotonicTime,
) {
  spec before = old self
  spec shown = "{before.name_of(guest)} says: {remark}"
  claim succeeds == before.may_say(guest, shown.size, now)
  claim if fails { identical(self, before) and mail == old mail }

  // Each person who is here is sent that one line, and no other guest is sent anything.
  claim if succeeds { before.has_told_all(old mail, mail, shown) }

  // Nothing changes but the speaker's own allowance.
  claim identical(self, Party { ..before, members: @members })
  claim any at, member in before.members {
    member.presence == :here(guest)
      and @members == before.members.with_item_at(at, Member { ..member, talk: @members[at].talk })
  }

  edit speaker = @members[@position_of(guest)]
  line = show.said(speaker.name, remark)
  speaker.talk = allowance.after_talk(speaker.talk, line.size, now)
  @tell_all(edit mail, line)
}

fn Party.tell(self, edit mail: List<Letter>, name: Str, text: Str) {
  claim every guest: GuestId {
    inbox(mail, guest)
      == inbox(old mail, guest) + if @is_seated_as(guest, name) { [text] } else { [] }
  }

  member = @members.first_where(each => each.name == name) else panic("players keep their seats")
  if member.presence is :here(guest) { mail.push(Letter { to: guest, text }) }
}

fn Party.tell_all(self, edit mail: List<Letter>, text: Str) {
  claim every guest: GuestId {
    inbox(mail, guest) == inbox(old mail, guest) + if @has_guest(guest) { [text] } else { [] }
  }

  for at, member in @members {
    invariant every guest: GuestId {
      inbox(mail, guest)
        == inbox(old mail, guest)
          + if any earlier in @members[..at] { earlier.presence == :here(guest) } {
            [text]
          } else {
            []
          }
    }

    @tell(edit mail, member.name, text)
  }
}
