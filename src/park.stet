// The state that all connections share: the guests, their outboxes, the tables and the kept
// stories. A change runs on a draft, so a command that's refused leaves everything as it was.
import shared_state { SharedState, Table, Tx, Visitor }
import tasks
import ./archive { Archive }
import ./command { Action, Name, Remark }
import ./mail { GuestId, Letter, Refused }
import ./outbox { Outbox }
import ./party { Party }
import ./refusals
import ./show

const max_deserted = 5000  // Every other table has a guest, so the listener limits those.
const holding_time = 30m   // How long a game keeps its table's name with all of its people cut off.
const mail_arrived = tasks.Notify.new()

data Guest { table_name: Name? = none, outbox: Outbox = Outbox() }

pub type Park {
  guests: Table<GuestId, Guest> = Table(),
  parties: Table<Text, Party> = Table(),                 // by the name of their table
  deserted_since: Table<Text, MonotonicTime> = Table(),  // the tables that have no guests
  archive: Archive = Archive(),
  next_guest: GuestId = 0,
}
  // Only a table that's there can be held.
  claim every name: Text { not @deserted_since.has(name) or @parties.has(name) }

pub shared port Shared = SharedState<Park>

pub fn new() -> SharedState<Park> { shared_state.new(Park {}, Park.visit_tables) }

fn Park.visit_tables(edit self, edit visitor: Visitor) {
  @guests.visit(edit visitor)
  @parties.visit(edit visitor)
  @deserted_since.visit(edit visitor)
  @archive.visit_tables(edit visitor)
}

// Guests.

pub fn Park.admit(edit self) -> GuestId {
  guest = @next_guest
  @next_guest += 1
  @guests.put(guest, Guest {})
  guest
}

pub fn Park.see_out(edit self, edit tx: Tx, guest: GuestId) {
  @unseat(edit tx, guest, is_for_good: false)
  @guests.remove(guest)
}

pub fn Park.is_seated(self, guest: GuestId) -> Bool { @guests.at(guest).table_name is not none }

fn Park.check_unseated(self, guest: GuestId) {
  if @is_seated(guest) { fail refusals.already_seated() }
}

fn Park.table_of(self, guest: GuestId) -> Name {
  @guests.at(guest).table_name else fail refusals.not_seated()
}

// Their mail.

pub fn Park.outbox_of(self, guest: GuestId) -> read Outbox { @guests.at(guest).outbox }

// Wakes when the guest's outbox is added to.
pub fn mail_for(guest: GuestId) -> tasks.Notify { mail_arrived.derive(guest) }

// Replies go through the outbox too, so that they stay in order with the table's news.
pub fn Park.tell(edit self, edit tx: Tx, guest: GuestId, text: Str) {
  @guests.at_to_edit(guest).outbox.add(text)
  tx.wake_all(mail_for(guest))
}

fn Park.deliver(edit self, edit tx: Tx, mail: [Letter]) {
  for letter in mail { @tell(edit tx, letter.to, letter.text) }
}

pub fn Park.begin_sending(edit self, guest: GuestId) -> Text {
  @guests.at_to_edit(guest).outbox.begin_sending()
}

pub fn Park.finish_sending(edit self, guest: GuestId) {
  @guests.at_to_edit(guest).outbox.finish_sending()
}

// Their commands.

pub fn Park.join(edit self, edit tx: Tx, guest: GuestId, table_name: Name, name: Name) {
  // Nothing that goes on at other tables can keep a guest from opening a new one.
  claim if not (old self).is_seated(guest) and not (old @parties).has(table_name) {
    succeeds and @is_seated(guest)
  }

  @check_unseated(guest)
  now = Clock.monotonic()
  if @deserted_since.get(table_name) is some(since) {
    time_left = holding_time - (now - since)
    if time_left > 0s { fail refusals.table_is_held(time_left) }
    @clear_table(table_name)
  }

  var mail = List<Letter>()

  // allow(slow-guard): A table has at most six members.
  @parties.get_or_insert(table_name, Party(table_name, now)).join(edit mail, guest, name, now)
  @guests.at_to_edit(guest).table_name = table_name
  @deliver(edit tx, mail)
}

pub fn Park.rejoin(edit self, edit tx: Tx, guest: GuestId, table_name: Name, key: Str) {
  // A seat's key brings it back, however long its table has been deserted.
  claim if not (old self).is_seated(guest) and (old @parties).get(table_name) is some(party) {
    any Clock.monotonic() returned time {
      not party.gives_seat_back(key, time) or (succeeds and Party.rejoin returned _)
    }
  }

  // A key without a seat changes nothing but its sender's outbox.
  claim if not ((old @parties).get(table_name) is some(party) and party.has_seat_with(key)) {
    identical(self, Park { ..old self, guests: @guests })
      and @is_seated(guest) == (old self).is_seated(guest)
      and every other: GuestId {
        other == guest or @guests.get(other) == (old @guests).get(other)
      }
  }

  @check_unseated(guest)
  now = Clock.monotonic()
  last_story = @archive.story_for(table_name, key, now)
  if not @has_seat_with(table_name, key) {
    return @tell(edit tx, guest, show.kept_story(last_story else fail refusals.wrong_key()))
  }

  var mail = List<Letter>()

  // allow(slow-guard): A table has at most six members.
  if @parties.at_to_edit(table_name).rejoin(edit mail, guest, key, now, last_story)
      is some(ousted) {
    @guests.at_to_edit(ousted).table_name = none
    @tell(edit tx, ousted, show.seat_moved)
  }

  @deserted_since.remove(table_name)
  @guests.at_to_edit(guest).table_name = table_name
  @deliver(edit tx, mail)
}

fn Park.has_seat_with(self, table_name: Str, key: Str) -> Bool {
  @parties.get(table_name) is some(party) and party.has_seat_with(key)
}

pub fn Park.leave(edit self, edit tx: Tx, guest: GuestId) {
  table_name = @table_of(guest)
  @unseat(edit tx, guest, is_for_good: true)
  @tell(edit tx, guest, show.you_leave(table_name))
}

pub fn Park.seat_robot(edit self, edit tx: Tx, guest: GuestId) {
  var mail = List<Letter>()
  @parties.at_to_edit(@table_of(guest)).seat_robot(edit mail, Clock.monotonic())
  @deliver(edit tx, mail)
}

pub fn Park.dismiss(edit self, edit tx: Tx, guest: GuestId, name: Name) {
  var mail = List<Letter>()
  @parties.at_to_edit(@table_of(guest)).dismiss(edit mail, name)
  @deliver(edit tx, mail)
}

pub fn Park.say(edit self, edit tx: Tx, guest: GuestId, remark: Remark) {
  // Talk needs a seat, and reaches only the guests whom the speaker's table has in its seats.
  claim if not (old self).is_seated(guest) { fails and identical(self, old self) }
  claim if (old @guests).at(guest).table_name is some(table_name) {
    every other: GuestId {
      (old @parties).at(table_name).has_guest(other)
        or @guests.get(other) == (old @guests).get(other)
    }
  }

  // It cuts nobody off, however much they have left unread.
  claim every other: GuestId {
    @guests.get(other)?.outbox.fell_behind == (old @guests).get(other)?.outbox.fell_behind
  }

  // Whoever it reaches still has 32 KB of room for other news.
  claim every other: GuestId {
    @guests.get(other) == (old @guests).get(other)
      or (@guests.get(other) is some(hearer) and hearer.outbox.unsent() <= 32 << 10)
  }

  var mail = List<Letter>()
  @parties.at_to_edit(@table_of(guest)).say(edit mail, guest, remark, Clock.monotonic())
  for letter in mail { @pass_on_talk(edit tx, letter) }
}

// A guest who is far behind misses talk, so that it can't fill their outbox and cut them off.
fn Park.pass_on_talk(edit self, edit tx: Tx, letter: Letter) {
  if @outbox_of(letter.to).has_room_for_talk(letter.text) { @tell(edit tx, letter.to, letter.text) }
}

pub fn Park.act(edit self, edit tx: Tx, guest: GuestId, action: Action) {
  var mail = List<Letter>()
  @play_at(@table_of(guest), leaver: none, (edit party, now) => {
    party.act(edit mail, guest, action, now)
  })

  @deliver(edit tx, mail)
}

// What becomes of their tables.

// Runs a command that may end the table's game, and keeps the story if it does.
fn Park.play_at<E>(
  edit self,
  table_name: Str,
  leaver: GuestId?,
  command: fn(edit Party, MonotonicTime) fails E,
) {
  now = Clock.monotonic()
  edit party = @parties.at_to_edit(table_name)

  // The last turn takes the seats of those who are away, so their keys have to be read first.
  keys = party.keys_in_play(leaver)
  command(edit party, now)
  if not keys.is_empty() and party.finished_story() is some(story) {
    @archive.keep(table_name, keys, story, now)
  }
}

fn Park.unseat(edit self, edit tx: Tx, guest: GuestId, is_for_good: Bool) {
  table_name = @guests.at_to_edit(guest).table_name.take() else return
  var mail = List<Letter>()

  // A robot that stands in for the guest may take the last turn.
  @play_at(table_name, leaver: guest, (edit party, now) => {
    party.leave(edit mail, guest, is_for_good, now)
  })

  if @parties.at(table_name).is_abandoned() {
    @clear_table(table_name)
  } else if not @parties.at(table_name).has_guests() {
    @hold_table(table_name)
  }

  @deliver(edit tx, mail)
}

// Keeps a game whose people are all cut off. It may replace the one that was deserted first.
fn Park.hold_table(edit self, table_name: Str) {
  require @parties.has(table_name) and not @deserted_since.has(table_name)

  if @deserted_since.size() >= max_deserted {
    oldest = @deserted_since.keys().min_by(each => @deserted_since.at(each))
      else panic("some tables are deserted")
    @clear_table(oldest)
  }

  @deserted_since.put(table_name, Clock.monotonic())
}

fn Park.clear_table(edit self, table_name: Str) {
  @parties.remove(table_name)
  @deserted_since.remove(table_name)
}
