// A table's rules, as the claims state them. Only claims call these.
part of party

// Seats and letters are found by name, so no two members share a name, or a connection.
spec fn are_distinct(members: [Member]) -> Bool {
  every i, one in members {
    every j, other in members {
      i == j
        or (one.name != other.name
          and not (one.presence is :here(_) and one.presence == other.presence))
    }
  }
}

pub spec fn Party.has_seat_for(self, name: Name, now: MonotonicTime) -> Bool {
  not @is_playing()
    and @joins.remaining(join_limit, now) > 0
    and (@members.size < 6 or any member in @members { member.presence is :robot })
    and every member in @members { not member.name.equals_no_case_ascii(name) }
}

// A table of six loses its newest robot.
spec fn robot_to_unseat(members: [Member]) -> Int? {
  if members.size < 6 { none } else { members.find_last_where(member => member.presence is :robot) }
}

spec fn with_room(members: [Member]) -> [Member] {
  if robot_to_unseat(members) is some(at) { members.without(at) } else { members }
}

pub spec fn Party.gives_seat_back(self, key: Str, now: MonotonicTime) -> Bool {
  @seat_with_key(key) is some(at) and @members[at].rejoins.remaining(rejoin_limit, now) > 0
}

spec fn Party.may_say(self, guest: GuestId, size: Int, now: MonotonicTime) -> Bool {
  any member in @members {
    member.presence == :here(guest) and size <= member.talk.remaining(talk_limit, now)
  }
}

// No key has changed, nor who is here. Only the end of a game takes seats, and only from absent
// people and stand-ins.
spec fn Party.has_kept_seats(self, before: [Member]) -> Bool {
  if @is_playing() { return @members == before }
  @members == before.filter(member => member.presence is :here(_) | :robot)
}

spec fn Party.seat_with_key(self, key: Str) -> Int? {
  @members.find_where(member => member.key == key and member.presence is :here(_) | :away)
}

spec fn Party.is_seated_as(self, guest: GuestId, name: Str) -> Bool {
  any member in @members { member.name == name and member.presence == :here(guest) }
}

spec fn Party.is_turn_of(self, guest: GuestId) -> Bool {
  any member in @members { @is_waiting_for(member) and member.presence == :here(guest) }
}

spec fn Party.is_waiting_for(self, member: Member) -> Bool {
  @game is some(game) and game.whose_turn() is some(seat) and game.names[seat] == member.name
}

spec fn Party.waits_for_robot(self) -> Bool {
  any member in @members {
    @is_waiting_for(member) and member.presence is :robot | :stand_in
  }
}

// The game is what the robots among these members made of `moved`, by their own turns.
spec fn Party.has_let_robots_play(self, moved: Game, members: [Member]) -> Bool {
  @game is some(game) and robot.led_to(moved, robots_and_stand_ins(members), @robot_turns, game)
}

spec fn with_presence(members: [Member], at: Int, presence: Presence) -> [Member] {
  member = members.get(at) else return members
  members.with_item_at(at, Member { ..member, presence })
}

spec fn Party.may_skip(self, guest: GuestId, now: MonotonicTime) -> Bool {
  any slow in @members {
    @is_waiting_for(slow)
      and slow.presence != :here(guest)
      and (slow.presence is not :here(_) or now - @turn_began >= 2m)
  }
}

fn Party.after_play(self, move: Move) -> Game? { (try @game).after_play(move.card, move.position) }

spec fn Party.turns_taken(self) -> Int { @game?.turns_taken else 0 }

spec fn Party.name_of(self, guest: GuestId) -> Text {
  at = @members.find_where(member => member.presence == :here(guest)) else return ""
  @members[at].name
}

spec fn Party.has_told_all(self, old_mail: [Letter], mail: [Letter], text: Text) -> Bool {
  every viewer: GuestId {
    inbox(mail, viewer) == inbox(old_mail, viewer) + if @has_guest(viewer) { [text] } else { [] }
  }
}
