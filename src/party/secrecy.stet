// Proves that nothing a guest is sent depends on another player's hand, ending or key, or on the
// pile. Only claims call this code.
//
// Each proof gives one command to two parties, which draw their own random numbers. If the two look
// alike to the viewer both before and after, they have to tell the viewer the same. Every method
// that sends mail for the park needs such a proof.
part of party

// All that the viewer may know. Anything that isn't compared here is a secret.
spec fn Party.looks_like(self, other: Party, viewer: GuestId) -> Bool {
  @table_name == other.table_name
    and @turn_began == other.turn_began
    and @joins == other.joins
    and @robot_turns == other.robot_turns
    and @movers == other.movers
    and @members.size == other.members.size
    and (every at, member in @members {
      member.name == other.members[at].name
        and member.presence == other.members[at].presence
        and member.rejoins == other.members[at].rejoins
        and member.talk == other.members[at].talk
        and (member.presence != :here(viewer) or member.key == other.members[at].key)
    })
    and (@game is none) == (other.game is none)
    and if @game is some(ours) and other.game is some(theirs) {
      look_alike_to_all(ours, theirs)
        and (ours.is_over() or every seat, name in ours.names {
          not @is_seated_as(viewer, name) or ours.secrets_of(seat) == theirs.secrets_of(seat)
        })
    } else {
      true
    }
}

// The endings are public once the game is over. The hands never are.
spec fn look_alike_to_all(ours: Game, theirs: Game) -> Bool {
  ours.names == theirs.names
    and ours.ride == theirs.ride
    and ours.turns_taken == theirs.turns_taken
    and (not ours.is_over() or every seat in 0..ours.names.size {
      ours.secrets_of(seat).ending == theirs.secrets_of(seat).ending
    })
}

// The viewer may be the one who sends the command.
pub type Trial { one: Party, other: Party, viewer: GuestId, sender: GuestId, now: MonotonicTime }

data Run { after: Party, mail: List<Letter>, refusal: Refused? }

fn Trial.run(self, command: fn(edit Party, edit List<Letter>) fails Refused) -> (Run, Run) {
  (run_on(@one, command), run_on(@other, command))
}

fn run_on(before: Party, command: fn(edit Party, edit List<Letter>) fails Refused) -> Run {
  var after = before, mail = List<Letter>()
  command(edit after, edit mail) catch Refused(refusal) { return Run { after, mail, refusal } }
  Run { after, mail, refusal: none }
}

spec fn Trial.looks_alike(self, first: Run, second: Run) -> Bool {
  @one.looks_like(@other, @viewer) and first.after.looks_like(second.after, @viewer)
}

// A refusal goes only to the command's sender.
spec fn Trial.leaks_nothing(self, first: Run, second: Run) -> Bool {
  if not @looks_alike(first, second) { return true }
  inbox(first.mail, @viewer) == inbox(second.mail, @viewer)
    and (@viewer != @sender or first.refusal == second.refusal)
}

pub fn join_keeps_secrets(trial: Trial, name: Name) -> ProofOnly<Bool> fails nothing {
  claim result

  // allow(slow-guard): This never runs.
  (first, second) =
    trial.run((edit party, edit mail) => party.join(edit mail, trial.sender, name, trial.now))
  prove if trial.looks_alike(first, second) { first.refusal == second.refusal }
  proof welcomes_agree(trial, first, second)
  proof_only(trial.leaks_nothing(first, second))
}

pub fn robot_keeps_secrets(trial: Trial) -> ProofOnly<Bool> fails nothing {
  claim result

  (first, second) = trial.run((edit party, edit mail) => party.seat_robot(edit mail, trial.now))
  proof arrivals_agree(first.after, second.after, trial.viewer)
  proof_only(trial.leaks_nothing(first, second))
}

pub fn dismiss_keeps_secrets(trial: Trial, name: Name) -> ProofOnly<Bool> fails nothing {
  claim result

  (first, second) = trial.run((edit party, edit mail) => party.dismiss(edit mail, name))
  proof departures_agree(trial.one, trial.other, trial.viewer)
  proof views_agree(first.after, second.after, trial.viewer)
  proof_only(trial.leaks_nothing(first, second))
}

pub fn say_keeps_secrets(trial: Trial, remark: Remark) -> ProofOnly<Bool> fails nothing {
  claim result

  (first, second) =
    trial.run((edit party, edit mail) => party.say(edit mail, trial.sender, remark, trial.now))
  proof_only(trial.leaks_nothing(first, second))
}

// A guest who types a seat's key may learn that it's right, even if they're told to wait. They
// may also read the key's last story.
pub fn rejoin_keeps_secrets(trial: Trial, key: Text, last_story: Text?) -> ProofOnly<Bool>
    fails nothing {
  claim result

  // allow(slow-guard): This never runs.
  (first, second) = trial.run((edit party, edit mail) => {
    _ = party.rejoin(edit mail, trial.sender, key, trial.now, last_story)
  })

  proof views_agree(first.after, second.after, trial.viewer)
  proof catch_ups_agree(first.after, second.after, trial.viewer)
  proof_only(
    trial.one.seat_with_key(key) != trial.other.seat_with_key(key)
      or trial.leaks_nothing(first, second)
  )
}

// The park sends this story to guests who aren't at the table, so the viewer may be anyone.
pub fn story_keeps_secrets(trial: Trial) -> ProofOnly<Bool> {
  claim result

  (first, second) = (trial.one.finished_story(), trial.other.finished_story())
  proof_only(not trial.one.looks_like(trial.other, trial.viewer) or first == second)
}

pub fn leave_keeps_secrets(trial: Trial, is_for_good: Bool) -> ProofOnly<Bool> fails nothing {
  claim result

  (first, second) = trial.run(
    (edit party, edit mail) => party.leave(edit mail, trial.sender, is_for_good, trial.now)
  )
  proof farewells_agree(trial, first, second, is_for_good)
  proof_only(trial.leaks_nothing(first, second))
}

// One proof for all the actions is too large for the prover. This match asks for one for each.
pub fn act_keeps_secrets(trial: Trial, action: Action) -> ProofOnly<Bool> fails nothing {
  claim result

  match action {
    :start => start_keeps_secrets(trial)
    :ride => ride_keeps_secrets(trial)
    :hand => hand_keeps_secrets(trial)
    :preview(move) => preview_keeps_secrets(trial, move)
    :play(move) => play_keeps_secrets(trial, move)
    :pass => pass_keeps_secrets(trial)
    :skip => skip_keeps_secrets(trial)
  }
}

fn start_keeps_secrets(trial: Trial) -> ProofOnly<Bool> fails nothing {
  claim result

  (first, second) =
    trial.run((edit party, edit mail) => party.act(edit mail, trial.sender, :start, trial.now))
  proof announcements_agree(trial, first, second, :start)

  proof_only(trial.leaks_nothing(first, second))
}

fn ride_keeps_secrets(trial: Trial) -> ProofOnly<Bool> fails nothing {
  claim result

  (first, second) =
    trial.run((edit party, edit mail) => party.act(edit mail, trial.sender, :ride, trial.now))
  proof views_agree(first.after, second.after, trial.viewer)
  proof_only(trial.leaks_nothing(first, second))
}

fn hand_keeps_secrets(trial: Trial) -> ProofOnly<Bool> fails nothing {
  claim result

  (first, second) =
    trial.run((edit party, edit mail) => party.act(edit mail, trial.sender, :hand, trial.now))
  proof_only(trial.leaks_nothing(first, second))
}

fn preview_keeps_secrets(trial: Trial, move: Move) -> ProofOnly<Bool> fails nothing {
  claim result

  (first, second) = trial.run(
    (edit party, edit mail) => party.act(edit mail, trial.sender, :preview(move), trial.now)
  )
  proof_only(trial.leaks_nothing(first, second))
}

fn play_keeps_secrets(trial: Trial, move: Move) -> ProofOnly<Bool> fails nothing {
  claim result

  (first, second) =
    trial.run((edit party, edit mail) => party.act(edit mail, trial.sender, :play(move), trial.now))
  proof announcements_agree(trial, first, second, :play(move))

  // A refusal can depend on the sender's own hand, and that's the same in both.
  prove if trial.looks_alike(first, second)
      and trial.viewer == trial.sender
      and trial.one.game is some(ours)
      and trial.other.game is some(theirs)
      and ours.whose_turn() is some(seat) {
    trial.one.is_turn_of(trial.sender) == trial.other.is_turn_of(trial.sender)
      and (not trial.one.is_turn_of(trial.sender)
        or ours.secrets_of(seat) == theirs.secrets_of(seat))
  }

  prove if trial.looks_alike(first, second) { (first.refusal is none) == (second.refusal is none) }
  prove if trial.looks_alike(first, second) and trial.viewer == trial.sender {
    first.refusal == second.refusal
  }

  proof_only(trial.leaks_nothing(first, second))
}

fn pass_keeps_secrets(trial: Trial) -> ProofOnly<Bool> fails nothing {
  claim result

  (first, second) =
    trial.run((edit party, edit mail) => party.act(edit mail, trial.sender, :pass, trial.now))
  proof announcements_agree(trial, first, second, :pass)

  proof_only(trial.leaks_nothing(first, second))
}

fn skip_keeps_secrets(trial: Trial) -> ProofOnly<Bool> fails nothing {
  claim result

  (first, second) =
    trial.run((edit party, edit mail) => party.act(edit mail, trial.sender, :skip, trial.now))
  proof announcements_agree(trial, first, second, :skip)
  prove if trial.looks_alike(first, second) { (first.refusal is none) == (second.refusal is none) }

  proof_only(trial.leaks_nothing(first, second))
}

// The rest are steps toward those proofs.

// Everyone was told of any robot that made room, and then of the arrival, and nothing else.
spec fn Party.has_welcomed(self, before: Party, old_mail: [Letter], mail: [Letter]) -> Bool {
  opaque
  unseated = robot_to_unseat(before.members)
  @arrival_news() returns _
    and (unseated is not some(at) or before.departure_line(at) returns _)
    and every viewer: GuestId {
      inbox(mail, viewer)
        == inbox(old_mail, viewer)
          + (if unseated is some(at) and before.has_guest(viewer) {
            [before.departure_line(at)]
          } else {
            []
          })
          + inbox(@arrival_news(), viewer)
    }
}

// Everyone was told that the guest has gone, and of any stand-in's move, and nothing else.
spec fn Party.has_seen_off(
  self,
  before: Party,
  guest: GuestId,
  is_for_good: Bool,
  old_mail: [Letter],
  mail: [Letter],
) -> Bool {
  opaque
  at = before.members.find_where(member => member.presence == :here(guest)) else return false
  name = before.members[at].name
  if not before.is_playing() {
    return before.departure_line(at) returns _
      and @has_told_all(old_mail, mail, before.departure_line(at))
  }

  if not is_for_good { return @has_told_all(old_mail, mail, show.away(name)) }
  if not before.is_turn_of(guest) { return @has_told_all(old_mail, mail, show.replaced(name)) }
  @has_announced(old_mail, mail, show.replaced(name), is_deal: false)
}

// Everyone was sent the headline and then the news of the turn, and nothing else.
spec fn Party.has_announced(
  self,
  old_mail: [Letter],
  mail: [Letter],
  headline: Text,
  is_deal: Bool,
) -> Bool {
  opaque
  @turn_news(is_deal) returns _ and every viewer: GuestId {
    inbox(mail, viewer)
      == inbox(old_mail, viewer)
        + (if @has_guest(viewer) { [headline] } else { [] })
        + inbox(@turn_news(is_deal), viewer)
  }
}

// What the table is told of an action that has just changed the turn.
spec fn Party.headline(self, before: Party, guest: GuestId, action: Action) -> Text {
  name = before.name_of(guest)
  game = @game else return ""
  match action {
    :start => show.dealt(name, game.names)
    :play(move) => @insertion_line(name, move.position)
    :pass => show.passed(name)
    :skip => if before.game is some(was) and was.whose_turn() is some(seat) {
      show.skipped(name, was.names[seat])
    } else {
      ""
    }
    else => ""
  }
}

// The scene that a person played is found without looking at their hand.
spec fn Party.insertion_line(self, name: Text, position: Int) -> Text {
  game = @game else return ""
  scene = robot.row_before(game.ride.scenes, @robot_turns).get(position) else return ""
  show.inserted(name, scene, position)
}

// Those after the turn, up to `end`, were each sent their own hand, and nobody was sent anything
// else.
spec fn Party.has_sent_hands(self, mail: [Letter], game: Game, end: Int) -> Bool {
  every viewer: GuestId {
    (every seat, name in game.names {
      if game.turns_taken < seat < end and @is_seated_as(viewer, name) {
        show.private_view(game, seat) returns _
          and inbox(mail, viewer) == ["\n{show.private_view(game, seat)}"]
      } else {
        true
      }
    })
      and (inbox(mail, viewer).is_empty() or any seat, name in game.names {
        game.turns_taken < seat < end and @is_seated_as(viewer, name)
      })
  }
}

proof fn overviews_agree(ours: Game, theirs: Game) {
  claim if look_alike_to_all(ours, theirs)
      and show.overview(ours) returns first
      and show.overview(theirs) returns second {
    first == second
  }
}

proof fn views_agree(one: Party, other: Party, viewer: GuestId) {
  claim if one.looks_like(other, viewer) {
    one.members.map(member => member.label()) == other.members.map(member => member.label())
      and one.has_guest(viewer) == other.has_guest(viewer)
      and every name: Text {
        one.presence_of(name) == other.presence_of(name)
          and one.is_seated_as(viewer, name) == other.is_seated_as(viewer, name)
      }
  }

  claim if one.looks_like(other, viewer) and one.game is some(ours) and other.game is some(theirs) {
    if show.overview(ours) returns first and show.overview(theirs) returns second {
      first == second
    }
  }

  if one.game is some(ours) and other.game is some(theirs) { overviews_agree(ours, theirs) }
}

proof fn departures_agree(one: Party, other: Party, viewer: GuestId) {
  claim if one.looks_like(other, viewer) {
    every at in 0..one.members.size {
      if one.departure_line(at) returns first and other.departure_line(at) returns second {
        first == second
      }
    }
  }

  prove if one.looks_like(other, viewer) {
    every at in 0..one.members.size {
      one.members[at].label() == other.members[at].label()
        and one.members.without(at).map(member => member.label())
          == other.members.without(at).map(member => member.label())
    }
  }
}

proof fn arrivals_agree(one: Party, other: Party, viewer: GuestId) {
  claim if one.looks_like(other, viewer)
      and one.arrival_news() returns first
      and other.arrival_news() returns second {
    inbox(first, viewer) == inbox(second, viewer)
  }

  views_agree(one, other, viewer)
}

proof fn welcomes_agree(trial: Trial, first: Run, second: Run) {
  claim if trial.looks_alike(first, second)
      and first.after.has_welcomed(trial.one, [], first.mail)
      and second.after.has_welcomed(trial.other, [], second.mail) {
    inbox(first.mail, trial.viewer) == inbox(second.mail, trial.viewer)
  }

  views_agree(trial.one, trial.other, trial.viewer)
  departures_agree(trial.one, trial.other, trial.viewer)
  arrivals_agree(first.after, second.after, trial.viewer)
  prove if trial.looks_alike(first, second) {
    robot_to_unseat(trial.one.members) == robot_to_unseat(trial.other.members)
  }
}

proof fn farewells_agree(trial: Trial, first: Run, second: Run, is_for_good: Bool) {
  claim if trial.looks_alike(first, second)
      and first.after.has_seen_off(trial.one, trial.sender, is_for_good, [], first.mail)
      and second.after.has_seen_off(trial.other, trial.sender, is_for_good, [], second.mail) {
    inbox(first.mail, trial.viewer) == inbox(second.mail, trial.viewer)
  }

  views_agree(first.after, second.after, trial.viewer)
  departures_agree(trial.one, trial.other, trial.viewer)
  headlines_suffice(
    trial,
    first,
    second,
    show.replaced(trial.one.name_of(trial.sender)),
    is_deal: false,
  )
}

proof fn catch_ups_agree(one: Party, other: Party, viewer: GuestId) {
  claim if one.looks_like(other, viewer) and one.game is some(ours) and other.game is some(theirs) {
    every name: Text {
      if one.is_seated_as(viewer, name)
          and show.catch_up(ours, name, one.players_away(ours)) returns first
          and show.catch_up(theirs, name, other.players_away(theirs)) returns second {
        first == second
      }
    }
  }

  views_agree(one, other, viewer)
  if one.looks_like(other, viewer) and one.game is some(ours) and other.game is some(theirs) {
    filter_same(
      ours.names,
      name => one.presence_of(name) == :away,
      name => other.presence_of(name) == :away,
    )
    prove one.players_away(ours) == other.players_away(theirs)
  }
}

proof fn news_agree(one: Party, other: Party, viewer: GuestId, is_deal: Bool) {
  claim if one.looks_like(other, viewer)
      and one.turn_news(is_deal) returns first
      and other.turn_news(is_deal) returns second {
    inbox(first, viewer) == inbox(second, viewer)
  }

  views_agree(one, other, viewer)
  if one.looks_like(other, viewer) and one.game is some(ours) and other.game is some(theirs) {
    prove if not ours.is_over()
        and one.first_hands(ours) returns a
        and other.first_hands(theirs) returns b {
      inbox(a, viewer) == inbox(b, viewer)
    }

    prove ours.whose_turn() == theirs.whose_turn()
    if ours.whose_turn() is some(seat) {
      name = ours.names[seat]
      prove one.presence_of(name) == other.presence_of(name)
      prove one.is_seated_as(viewer, name) == other.is_seated_as(viewer, name)
      prove if one.is_seated_as(viewer, name)
          and show.private_view(ours, seat) returns a
          and show.private_view(theirs, seat) returns b {
        a == b
      }
    }
  }
}

proof fn headlines_suffice(trial: Trial, first: Run, second: Run, headline: Text, is_deal: Bool) {
  claim if trial.looks_alike(first, second)
      and first.after.has_announced([], first.mail, headline, is_deal)
      and second.after.has_announced([], second.mail, headline, is_deal) {
    inbox(first.mail, trial.viewer) == inbox(second.mail, trial.viewer)
  }

  news_agree(first.after, second.after, trial.viewer, is_deal)
  views_agree(first.after, second.after, trial.viewer)
}

proof fn announcements_agree(trial: Trial, first: Run, second: Run, action: Action) {
  spec one_headline = first.after.headline(trial.one, trial.sender, action)
  spec other_headline = second.after.headline(trial.other, trial.sender, action)
  claim if trial.looks_alike(first, second)
      and first.after.has_announced([], first.mail, one_headline, is_deal: action is :start)
      and second.after.has_announced([], second.mail, other_headline, is_deal: action is :start) {
    inbox(first.mail, trial.viewer) == inbox(second.mail, trial.viewer)
  }

  headlines_suffice(trial, first, second, one_headline, is_deal: action is :start)
  prove if trial.looks_alike(first, second) {
    trial.one.name_of(trial.sender) == trial.other.name_of(trial.sender)
  }
}
