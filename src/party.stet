// The players at one table, and what each of them is told.
import ./command { Name }
import ./mail { GuestId, Letter, Refused }

const max_players = 6

data Member { name: Name, guest: GuestId }

pub type Party { table_name: Name, members: List<Member> = [] }
  claim @members.size <= max_players

pub fn Party.new(take table_name: Name) -> Party { Party { table_name } }

pub fn Party.is_empty(self) -> Bool { @members.is_empty() }

pub fn Party.join(edit self, edit mail: List<Letter>, guest: GuestId, name: Name) {
  if @members.size >= max_players { fail Refused { why: "That table is full." } }
  if @members.any(member => member.name.equals_no_case_ascii(name)) {
    fail Refused { why: "Someone at that table is already called {name}." }
  }

  @members.push(Member { name, guest })
  @tell_all(edit mail, "{name} sits down. {@roll_call()}")
}

pub fn Party.leave(edit self, edit mail: List<Letter>, guest: GuestId) {
  member = @members.remove(@position_of(guest))
  @tell_all(edit mail, "{member.name} leaves. {@roll_call()}")
}

fn Party.position_of(self, guest: GuestId) -> Int {
  @members.find_where(member => member.guest == guest) else panic("the guest is at this table")
}

fn Party.roll_call(self) -> Text {
  "At table {@table_name}: {@members.map(member => member.name).join(", ")}."
}

fn Party.tell_all(self, edit mail: List<Letter>, text: Str) {
  for member in @members { mail.push(Letter { to: member.guest, text }) }
}
