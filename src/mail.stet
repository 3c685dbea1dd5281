// What the server has to say to its guests. A guest is one connection.

pub type GuestId = Int

// Whole lines of text for one guest.
pub data Letter { to: GuestId, text: Text }

// A command that wasn't carried out. Only the guest who sent it is told why.
pub data Refused { why: Text }

// All that the mail says to one guest, in order.
pub spec fn inbox(mail: [Letter], guest: GuestId) -> [Text] {
  mail.filter(letter => letter.to == guest).map(letter => letter.text)
}
