// Sitting down at a table, coming back to it and leaving it.
part of party

pub fn Party.join(
  edit self,
  edit mail: List<Letter>,
  guest: GuestId,
  name: Name,
  now: MonotonicTime,
) {
  require not @has_guest(guest)
  claim succeeds == (old self).has_seat_for(name, now)
  claim if fails { identical(self, old self) and mail == old mail }

  // The new member's key is 16 fresh random bytes. Nobody leaves but a robot at a table of six.
  claim if succeeds {
    any Random.bytes(size) returned drawn {
      size == 16
        and @members
          == with_room(old @members) + [
            Member {
              name,
              key: codec.hex(drawn),
              presence: :here(guest),
              rejoins: Bucket.full(rejoin_limit, now),
              talk: Bucket.full(talk_limit, now),
            },
          ]
    }
  }

  // A step toward the proofs in secrecy.stet.
  claim if succeeds { @has_welcomed(old self, old mail, mail) }

  @check_between_games()
  newest_robot = @members.find_last_where(member => member.presence is :robot)
  if @members.size >= max_players and newest_robot is none { fail refusals.table_is_full() }
  if @has_member_called(name) { fail refusals.name_is_taken(name) }
  @joins = allowance.after_arrival(@joins, join_limit, now)
  if @members.size >= max_players and newest_robot is some(position) {
    @free_seat(edit mail, position)
  }

  @members.push(Member(name, codec.hex(Random.bytes(16)), :here(guest), now))
  mail.append(@arrival_news())
}

pub fn Party.seat_robot(edit self, edit mail: List<Letter>, now: MonotonicTime) {
  claim succeeds
    == (not (old self).is_playing()
      and (old @members).size < 6
      and (old @joins).remaining(join_limit, now) > 0)
  claim if fails { identical(self, old self) and mail == old mail }

  // Everyone keeps their seat, and the robot's name is like nobody else's.
  claim if succeeds {
    @members.last() is some(added)
      and @members == old @members + [added]
      and added.presence is :robot
      and every member in old @members { not member.name.equals_no_case_ascii(added.name) }
  }

  @check_between_games()
  if @members.size >= max_players { fail refusals.table_is_full() }
  name = robot.names.first_where(each => not @has_member_called(each))
    else panic("there are as many names as seats")
  @joins = allowance.after_arrival(@joins, join_limit, now)
  @members.push(Member(name, "", :robot, now))
  mail.append(@arrival_news())
}

pub fn Party.dismiss(edit self, edit mail: List<Letter>, name: Name) {
  spec found = (old @members).find_where(
    member => member.presence is :robot and member.name.equals_no_case_ascii(name)
  )
  claim succeeds == (not (old self).is_playing() and found is not none)
  claim if fails { identical(self, old self) and mail == old mail }
  claim if succeeds and found is some(at) { @members == (old @members).without(at) }
  claim @joins == old @joins

  @check_between_games()
  position = @members.find_where(
    member => member.presence is :robot and member.name.equals_no_case_ascii(name)
  ) else fail refusals.no_such_robot(name)
  @free_seat(edit mail, position)
}

// Gives the guest the seat that has this key. The server may not have noticed yet that its old
// connection is dead, so this also returns the guest who was sitting there, if there was one.
// `last_story` is that of the last game that the key finished, if it's still kept.
pub fn Party.rejoin(
  edit self,
  edit mail: List<Letter>,
  guest: GuestId,
  key: Str,
  now: MonotonicTime,
  last_story: Text? = none,
) -> GuestId? {
  require not @has_guest(guest)
  claim succeeds == (old self).gives_seat_back(key, now)
  claim if fails { identical(self, old self) and mail == old mail }
  claim if succeeds {
    any at, member in old @members {
      member.key == key
        and member.presence is :here(_) | :away
        and @members == (old @members).with_item_at(at, Member {
          ..member,
          presence: :here(guest),
          rejoins: @members[at].rejoins,
        })
    }
  }

  // Whoever was in that seat is named, so that the park can unseat them.
  claim if succeeds and (old self).seat_with_key(key) is some(at) {
    result == if (old @members)[at].presence is :here(ousted) { some(ousted) } else { none }
  }

  // The others are told only that the player is back.
  claim if succeeds and (old self).seat_with_key(key) is some(at) {
    every other: GuestId {
      other == guest
        or inbox(mail, other)
          == inbox(old mail, other)
            + if @has_guest(other) { ["{@members[at].name} is back."] } else { [] }
    }
  }

  // Until the player has moved in a new game, their last story comes before it.
  claim if succeeds and (old self).seat_with_key(key) is some(at) and @game is some(game) {
    spec name = @members[at].name
    inbox(mail, guest)
      == inbox(old mail, guest)
        + ["{name} is back."]
        + (if last_story is some(told) and @is_playing() and not @movers.has(name) {
          [show.recap(told)]
        } else {
          []
        })
        + ["\n{show.catch_up(game, name, @players_away(game))}"]
  }

  edit member = @members.first_where(each => each.answers_to(key)) else fail refusals.wrong_key()
  member.rejoins = allowance.after_arrival(member.rejoins, rejoin_limit, now)
  previous = replace(edit member.presence, :here(guest))
  name = member.name
  @tell_all(edit mail, show.back(name))

  // A player whose network went silent is dealt in like anyone else, and may have missed the end.
  if last_story is some(told) and @is_playing() and not @movers.has(name) {
    @tell(edit mail, name, show.recap(told))
  }

  if @game is some(game) {
    @tell(edit mail, name, "\n{show.catch_up(game, name, @players_away(game))}")
  }

  if previous is :here(ousted) { ousted } else { none }
}

pub fn Party.leave(
  edit self,
  edit mail: List<Letter>,
  guest: GuestId,
  is_for_good: Bool,
  now: MonotonicTime,
) {
  spec before = old self
  spec hands_over_turn = is_for_good and before.is_turn_of(guest)
  claim not @has_guest(guest)

  // Everyone else keeps their seat. During a game so does this player, with the same key, and only
  // one who leaves for good is replaced. But a stand-in's move may end the game.
  claim if before.is_playing() {
    every at, member in before.members {
      if member.presence == :here(guest) {
        @has_kept_seats(
          with_presence(before.members, at, if is_for_good { :stand_in } else { :away })
        )
      }
    }
  }

  // Between games, the seat is freed, and no other.
  claim if not before.is_playing() {
    @members.size == before.members.size - 1
      and every member in before.members { member.presence == :here(guest) or @members.has(member) }
  }

  // The game and its clock change only if a stand-in has the turn.
  claim if not hands_over_turn {
    identical(@game, before.game) and @turn_began == before.turn_began
  }

  claim if hands_over_turn and @is_playing() { @turn_began == now }
  claim if hands_over_turn {
    before.game is some(was)
      and @has_let_robots_play(
        was,
        with_presence(before.members, before.position_of(guest), :stand_in),
      )
  }

  // A step toward the proofs in secrecy.stet.
  claim @has_seen_off(before, guest, is_for_good, old mail, mail)

  position = @position_of(guest)
  name = @members[position].name
  if not @is_playing() { return @free_seat(edit mail, position) }
  if not is_for_good {
    @members[position].presence = :away
    return @tell_all(edit mail, show.away(name))
  }

  // If this was the last person, nobody hears what follows, and the park clears the table.
  @members[position].presence = :stand_in
  if @game is some(game) and game.whose_turn() == game.seat_of(name) {
    @advance_game(edit mail, show.replaced(name), now)
  } else {
    @tell_all(edit mail, show.replaced(name))
  }
}

fn Party.check_between_games(self) {
  if @is_playing() { fail refusals.table_is_playing() }
}

fn Party.has_member_called(self, name: Str) -> Bool {
  @members.any(member => member.name.equals_no_case_ascii(name))
}

// Announces the member who has just sat down.
fn Party.arrival_news(self) -> List<Letter> {
  member = @members.last() else panic("someone has sat down")
  var mail = List<Letter>()
  @tell_all(edit mail, show.sat_down(member.label(), @table_name, labels(@members)))
  if member.is_person() {
    @tell(edit mail, member.name, show.rejoin_hint)
    @tell(edit mail, member.name, show.rejoin_command(@table_name, member.key))
  }

  if @members.size >= min_players { @tell_all(edit mail, show.start_hint) }
  mail
}

fn Party.free_seat(edit self, edit mail: List<Letter>, position: Int) {
  proved require not @is_playing()
  claim identical(self, Party { ..old self, members: @members })
  claim @members == (old @members).without(position)
  claim @has_told_all(old mail, mail, (old self).departure_line(position))

  line = @departure_line(position)
  _ = @members.remove(position)
  @tell_all(edit mail, line)
}

fn Party.departure_line(self, position: Int) -> Text {
  var others = copy @members
  leaver = others.remove(position)
  show.left(leaver.label(), @table_name, labels(others))
}

// They're in the order of play.
fn Party.players_away(self, game: Game) -> List<Text> {
  game.names.filter(name => @presence_of(name) == :away)
}
