// Reads the lines that players type.
import ./mail { Refused }
import ./show { card_letters }

const max_name_size = 16

// The name of a player or a table. Others see it, so it can't hold spaces or control characters.
pub type Name = Text where is_name(it)

fn is_name(word: Str) -> Bool {
  1 <= word.size <= max_name_size
    and word.bytes.all(byte => byte.is_letter() or byte.is_digit() or byte is '-' | '_')
}

// What a player says. With any of these characters, it could clear a screen or pass for other news.
pub type Remark = Text where not it.has_controls() and not it.chars.any(moves_text)

// The separators of lines and paragraphs, and the embeddings, overrides and isolates of direction.
fn moves_text(letter: Char) -> Bool { Int(letter) is 0x2028..=0x202e | 0x2066..=0x2069 }

pub type Command =
  | blank
  | help
  | rules
  | quit
  | join(table_name: Name, name: Name)
  | rejoin(table_name: Name, key: Text)
  | leave
  | robot
  | dismiss(Name)
  | say(Remark)
  | act(Action)

// What a player can do at a table.
pub type Action = start | ride | hand | preview(Move) | play(Move) | pass | skip

// Players type a letter and a number from 1, but both of these count from 0.
pub data Move { card: Int, position: Int }

pub const help: Text = """
  Commands:
    join TABLE NAME   sit at a table, which is set up if it's new
    robot             seat a computer player at your table
    dismiss NAME      send that robot away
    start             deal a game, once 3 to 6 players are at the table
    ride              show the ride so far
    hand              show your cards and your secret ending
    try CARD PLACE    see what a card would do, without playing it
    play CARD PLACE   insert a card: play b 2 makes your card b scene 2
    pass              spend your turn on a new hand
    skip              pass for a player who is away, or has had two minutes
    say TEXT          talk to the people at your table
    leave             give up your seat for good, to a robot if a game is on
    rejoin TABLE KEY  take your seat back after losing your connection
    rules             explain the game
    help              show this list
    quit              disconnect

  To play alone, join a table, type robot twice, and then type start.
  """

pub const rules: Text = """
  You're building a roller coaster through a castle. The car goes out past a row
  of scenes, stalls, and rolls back through the same scenes in reverse.

  Each scene needs certain facts, such as the dragon being asleep, both times
  that the car passes it. It changes other facts: one way going out, and another
  way rolling back.

  On your turn, insert a scene anywhere in the row, or pass for a new hand. Every
  scene must still have what it needs, in both directions. If one wouldn't, you
  are told which, and may try something else. Scenes never move or come out.

  After the last round, the ride runs. You win if both facts of your secret
  ending are true when the car is back at the station. Several players may win.

  A game takes 3 to 6 players, and robots count. They play by the same rules,
  and can't see your cards or ending. To play alone, type join TABLE NAME, then
  robot twice, and then start.

  A tip: scene 1 has the last word, and its needs are hard for others to undo.
  """

pub fn parse(line: [u8]) -> Command fails Refused {
  text = line.utf8_lossy()
  words = text.words().list()
  verb = (words.first() else return :blank).lower_ascii()
  match (verb[..], words[1..]) {
    ("help", []) => :help
    ("rules", []) => :rules
    ("quit", []) => :quit
    ("leave", []) => :leave
    ("robot", []) => :robot
    ("start", []) => :act(:start)
    ("ride", []) => :act(:ride)
    ("hand", []) => :act(:hand)
    ("pass", []) => :act(:pass)
    ("skip", []) => :act(:skip)
    ("try", rest) => :act(:preview(parse_move(verb, rest)))
    ("play", rest) => :act(:play(parse_move(verb, rest)))
    ("join", [table_name, name]) => :join(parse_name(table_name.lower_ascii()), parse_name(name))
    ("join", _) => fail Refused { why: "Type join TABLE NAME, as in: join castle Ann" }
    ("rejoin", [table_name, key]) => :rejoin(parse_name(table_name.lower_ascii()), key)
    ("rejoin", _) => fail Refused { why: "Type rejoin TABLE KEY, with the key that join gave you." }
    ("dismiss", [name]) => :dismiss(parse_name(name))
    ("dismiss", _) => fail Refused { why: "Type dismiss NAME, as in: dismiss Cog" }
    ("say", _) => :say(parse_remark(line.trim_start()[verb.size..]))
    else => fail Refused { why: "That isn't a command. Type help for the list." }
  }
}

fn parse_move(verb: Str, words: [Str]) -> Move {
  if words is [letter, number]
      and letter.size == 1
      and card_letters.find(letter[0].lower_ascii()) is some(card)
      and number.to_int() is some(place)
      and place >= 1 {
    return Move { card, position: place - 1 }
  }

  fail Refused { why: "Give a card from a to e and a place in the ride, as in: {verb} b 1" }
}

fn parse_name(word: Str) -> Name {
  Name.of(word) else fail Refused { why: "A name is 1 to {max_name_size} letters, digits, - or _." }
}

fn parse_remark(typed: [u8]) -> Remark {
  not_plain = Refused { why: "Say it in plain text." }
  spaced = (typed.utf8() else fail not_plain).replace("\t", " ")
  text = spaced.trim_chars(" ")
  if text.is_empty() {
    fail Refused { why: "Type say TEXT, as in: say Mind the dragon!" }
  }

  Remark.of(text) else fail not_plain
}

expect parse(" \t") == :blank
expect parse("  JOIN Castle  Ann ") == :join("castle", "Ann")
expect parse("join castle sixteen-letters_") == :join("castle", "sixteen-letters_")
expect parse("join castle seventeen-letters") fails Refused { .. }
expect parse("join castle \u{1b}[2J") fails Refused { .. }
expect parse("join castle") fails Refused { .. }
expect parse("Rejoin Castle 0f") == :rejoin("castle", "0f")
expect parse("rejoin castle") fails Refused { .. }
expect parse("Robot") == :robot
expect parse("Dismiss COG") == :dismiss("COG")
expect parse("dismiss") fails Refused { .. }
expect parse("dismiss \u{1b}[2J") fails Refused { .. }
expect parse([0xff]) fails Refused { .. }
expect parse("play B 12") == :act(:play(Move { card: 1, position: 11 }))
expect parse("try e 1") == :act(:preview(Move { card: 4, position: 0 }))

test "a move needs one card and one place" {
  rest = each("", "a", "f 1", "ab 1", "é 1", "1 a", "a 0", "a -9223372036854775808", "a 1 2")
  expect parse("play {rest}") fails Refused { .. }
}

expect parse(" \tSay\t\tsay\t\tQuit \t") == :say("say  Quit")
expect parse("sayhi") fails Refused { why: "That isn't a command. Type help for the list." }

test "say needs some text" {
  expect parse(each("say", " say ", "say\t \t")) fails Refused {
    why: "Type say TEXT, as in: say Mind the dragon!",
  }
}

// The judge is std's list of what's unsafe to print. Of those, talk allows tabs, the three plain
// direction marks, and the private characters that std uses for stray bytes in file names.
test "of all characters, just those that could disturb a screen can't be said" {
  set_time_limit(120s)
  for code in 0..0x110000 {
    letter = Char.of(u32(code)) else continue
    if code is 9 | 32 { continue }
    is_allowed =
      not letter.is_unsafe_to_print() or code is 0x61c | 0x200e | 0x200f | 0x10fe80..=0x10feff
    for text in ["{letter}", "{letter}hi", "h{letter}i", "hi{letter}"] {
      if is_allowed {
        expect parse("say {text}") == :say(text)
      } else {
        expect parse("say {text}") fails Refused { why: "Say it in plain text." }
      }
    }
  }
}

test "a remark keeps joiners, direction marks, accents and the replacement character" {
  text = each("\u{1f469}\u{200d}\u{1f680}", "\u{5d0}!\u{200f}", "e\u{301}", "\u{fffd}")
  expect parse("say {text}") == :say(text)
}

test "a remark can't have a stray byte, half a character, an overlong one or a surrogate" {
  bytes: List<u8> = each([0xff], [0x9b], [0xc3], [0xc0, 0x9b], [0xed, 0xa0, 0x80])
  expect parse(concat(["say hi", bytes])) fails Refused { why: "Say it in plain text." }
}
