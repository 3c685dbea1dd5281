// The state that all connections share: the guests, their outboxes and the tables. A change runs on
// a draft, so a command that's refused leaves everything as it was.
import shared_state { SharedState, Table, Tx, Visitor }
import tasks
import ./command { Action, Name }
import ./mail { GuestId, Letter, Refused }
import ./party { Party }

const max_outbox_size = 256 << 10  // A guest who falls further behind than this is disconnected.
const mail_arrived = tasks.Notify.new()

// What a guest has yet to be sent. If `is_last` is set, the connection ends after that.
pub data Outbox { text: Text = "", is_last: Bool = false }

data Guest { table_name: Name? = none, outbox: Outbox = Outbox {} }

pub type Park {
  guests: Table<GuestId, Guest> = Table(),
  parties: Table<Text, Party> = Table(),  // by the name of their table
  next_guest: GuestId = 0,
}

pub shared port Shared = SharedState<Park>

pub fn new() -> SharedState<Park> { shared_state.new(Park {}, Park.visit_tables) }

fn Park.visit_tables(edit self, edit visitor: Visitor) {
  @guests.visit(edit visitor)
  @parties.visit(edit visitor)
}

pub fn Park.admit(edit self) -> GuestId {
  guest = @next_guest
  @next_guest += 1
  @guests.put(guest, Guest {})
  guest
}

pub fn Park.see_out(edit self, edit tx: Tx, guest: GuestId) {
  @unseat(edit tx, guest)
  @guests.remove(guest)
}

pub fn Park.is_seated(self, guest: GuestId) -> Bool { @guests.at(guest).table_name is not none }

pub fn Park.join(edit self, edit tx: Tx, guest: GuestId, table_name: Name, name: Name) {
  if @is_seated(guest) {
    fail Refused { why: "You're already at a table. Type leave first." }
  }

  var mail = List<Letter>()
  @parties.get_or_insert(table_name, Party(table_name)).join(edit mail, guest, name)
  @guests.at_to_edit(guest).table_name = table_name
  @deliver(edit tx, mail)
}

pub fn Park.leave(edit self, edit tx: Tx, guest: GuestId) {
  table_name = @table_of(guest)
  @unseat(edit tx, guest)
  @tell(edit tx, guest, "You leave table {table_name}.")
}

pub fn Park.act(edit self, edit tx: Tx, guest: GuestId, action: Action) {
  table_name = @table_of(guest)
  var mail = List<Letter>()
  @parties.at_to_edit(table_name).act(edit mail, guest, action)
  @deliver(edit tx, mail)
}

fn Park.table_of(self, guest: GuestId) -> Name {
  @guests.at(guest).table_name
    else fail Refused { why: "You aren't at a table. Type join TABLE NAME." }
}

fn Park.unseat(edit self, edit tx: Tx, guest: GuestId) {
  table_name = @guests.at_to_edit(guest).table_name.take() else return
  var mail = List<Letter>()
  edit party = @parties.at_to_edit(table_name)
  party.leave(edit mail, guest)
  if party.is_empty() { @parties.remove(table_name) }
  @deliver(edit tx, mail)
}

fn Park.deliver(edit self, edit tx: Tx, mail: [Letter]) {
  for letter in mail { @tell(edit tx, letter.to, letter.text) }
}

// Replies go through the outbox too, so that they stay in order with the table's news.
pub fn Park.tell(edit self, edit tx: Tx, guest: GuestId, text: Str) {
  edit outbox = @guests.at_to_edit(guest).outbox
  if outbox.is_last { return }
  outbox.is_last = outbox.text.size + text.size > max_outbox_size
  outbox.text.add(if outbox.is_last { "You fell too far behind.\n" } else { "{text}\n" })
  tx.wake_all(mail_for(guest))
}

// Wakes when the guest's outbox is added to.
pub fn mail_for(guest: GuestId) -> tasks.Notify { mail_arrived.derive(guest) }

pub fn Park.has_mail(self, guest: GuestId) -> Bool { @guests.at(guest).outbox.text != "" }

pub fn Park.take_outbox(edit self, guest: GuestId) -> Outbox {
  replace(edit @guests.at_to_edit(guest).outbox, Outbox {})
}
