import random
import ../dice { Dice }
import ../game { Players }

test "a refusal names the scene, the direction and the fact, and keeps the turn" {
  var party = rigged_party()
  expect party.refusal(0, "play e 1")
    == "Dragon Hiccups would break going out: it lacks dragon awake."
  expect party.refusal(0, "play a 2") == "That place is past the end of the ride."
  expect party.refusal(1, "play a 1") == "It isn't your turn."
  expect party.send(0, "play a 1")[0].text == "\nAnn inserts The Tiptoeing Thief as scene 1."

  verb = each("play", "try")
  expect party.refusal(1, "{verb} a 1")
    == "The Tiptoeing Thief would break going out: it lacks dragon asleep."
  expect party.refusal(1, "{verb} a 2")
    == "The Tiptoeing Thief would break rolling back: it lacks dragon asleep."
}

test "trying a card changes nothing, and only its player sees it" {
  var party = rigged_party()
  before = party
  [letter] = party.send(2, "try a 1") else panic("one letter is sent")
  expect letter.to == 2 and letter.text.contains(" 1  Shadow Puppets")
  expect party.game == before.game and party.turn_began == before.turn_began
  expect party.seats() == before.seats()
}

test "trying a card says how the ending would stand with it" {
  var party = rigged_party()
  party.game = Game.deal(["Ann", "Bob", "Cy"], deck.scenes, endings.all[6..])
  ending = "Your secret ending: The Water Park (gate open and moat full).\n"
  expect party.send(0, "hand")[0].text.contains("{ending}On this ride, it lacks gate open.")

  // The thief opens the gate only on the way back.
  expect party.send(0, "try a 1")[0].text.ends_with("{ending}On this ride, it comes true!")
  expect party.send(0, "try c 1")[0].text.ends_with("it lacks gate open and moat full.")
}

test "turns go round in the order that was announced, for the stated rounds" {
  (players, rounds) = each((3, 4), (4, 3), (5, 3), (6, 2))
  var party = seated_party(players)
  order = party.send(0, "start")[0].text.cut_text("play is ").1 else panic("the order is announced")
  for round in 1..=rounds {
    for name in order.trim_suffix(".").split_text(", ") {
      guest = name.trim_prefix("player").to_int() else panic("{name} has a number")
      expect party.send(0, "ride")[0].text.ends_with("Round {round} of {rounds}: {name} to play.")
      expect party.refusal((guest + 1) % players, "pass") == "It isn't your turn."
      _ = party.send(guest, "pass")
    }
  }

  expect party.send(0, "ride")[0].text.contains("The secret endings:")
}

test "at the deal, each player is sent the order, the ride and their own cards" (players: Players) {
  var party = seated_party(players)
  mail = party.send(0, "start")
  game = party.running_game()
  for guest in 0..players {
    seat = game.names.find("player{guest}") else panic("everyone has a seat")
    prompt = "\n\nYour turn, player{guest}. Type play CARD PLACE, try CARD PLACE or pass."
    expect mail.filter(letter => letter.to == guest).map(letter => letter.text) == [
      "\nplayer0 deals. The order of play is {game.names.join(", ")}.",
      "\n{show.board(game.ride)}\n\nRound 1 of {game.rounds()}: {game.names[0]} to play.",
      "\n{show.hand(game.secrets_of(seat), game.ride)}{if seat == 0 { prompt } else { "" }}",
    ]
  }
}

test "at a deal with robots, each person is sent their moves, one ride and one hand" (
  players: Players,
  robots: Robots,
  seed: u32,
) {
  var party = seated_party(players, robots)
  mail = with Random = Dice { rng: random.new(seed) } { party.send(0, "start") }
  order = party.running_game().names
  first = order.find_where(name => name.starts_with("player")) else panic("a person plays")
  for guest in 0..max(players - robots, 1) {
    view =
      "\n{read_by(party.send(guest, "ride"), guest)}\n\n{read_by(party.send(guest, "hand"), guest)}"
    expect view.contains(": {order[first]} to play.")
    news = read_by(mail, guest).strip_suffix(view) else panic("the ride and the hand come last")
    expect news.lines().filter(line => line != "").map(line => line.cut(' ').0)
      == ["player0"] + order[..first].map(name => name[..])
  }
}
