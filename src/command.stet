// Reads the lines that players type.
import ./mail { Refused }

const max_name_size = 16

// The name of a player or a table. Others see it, so it can't hold spaces or control characters.
pub type Name = Text where is_name(it)

fn is_name(word: Str) -> Bool {
  1 <= word.size <= max_name_size
    and word.bytes.all(byte => byte.is_letter() or byte.is_digit() or byte is '-' | '_')
}

pub type Command = blank | help | quit | join(table_name: Name, name: Name) | leave | act(Action)

// What a player can do at a table.
pub type Action = start | ride | hand

pub const help: Text = """
  Commands:
    join TABLE NAME   sit at a table, which is set up if it's new
    start             deal a game, once 3 to 6 players are at the table
    ride              show the ride so far
    hand              show your cards and your secret ending
    leave             get up from the table
    help              show this list
    quit              disconnect
  """

pub fn parse(line: [u8]) -> Command fails Refused {
  text = line.utf8_lossy()
  words = text.words().list()
  verb = (words.first() else return :blank).lower_ascii()
  match (verb[..], words[1..]) {
    ("help", []) => :help
    ("quit", []) => :quit
    ("leave", []) => :leave
    ("start", []) => :act(:start)
    ("ride", []) => :act(:ride)
    ("hand", []) => :act(:hand)
    ("join", [table_name, name]) => :join(parse_name(table_name.lower_ascii()), parse_name(name))
    ("join", _) => fail Refused { why: "Type join TABLE NAME, as in: join castle Ann" }
    else => fail Refused { why: "That isn't a command. Type help for the list." }
  }
}

fn parse_name(word: Str) -> Name {
  Name.of(word) else fail Refused { why: "A name is 1 to {max_name_size} letters, digits, - or _." }
}

expect parse(" \t") == :blank
expect parse("  JOIN Castle  Ann ") == :join("castle", "Ann")
expect parse("join castle sixteen-letters_") == :join("castle", "sixteen-letters_")
expect parse("join castle seventeen-letters") fails Refused { .. }
expect parse("join castle \u{1b}[2J") fails Refused { .. }
expect parse("join castle") fails Refused { .. }
expect parse([0xff]) fails Refused { .. }
