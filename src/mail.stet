// What the server has to say to its guests. A guest is one connection.

pub type GuestId = Int

// Whole lines of text for one guest.
pub data Letter { to: GuestId, text: Text }

// A command that wasn't carried out. Only the guest who sent it is told why.
pub data Refused { why: Text }
