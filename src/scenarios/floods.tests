// Players who stop reading, and players who send too much.
import random
import server/scenarios { close, wait, write_bytes }
import ../main { with_chatty_server, with_server }
import ./helpers { deal, finish_game, join, receive, rejoin_line, seat_moved, send }

with scenarios

// Lines of talk, each with this many letters. 252 fill a line, and a seat may say 125 of those.
fn remarks(count: Int, size: Int = 252) -> Text { "say {"x".repeat(size)}\n".repeat(count) }

// Eve sits down, talks and leaves. Returns what she read.
fn flood(talk: Str) -> Text { send("Eve", "join castle Eve\n{talk}leave") }

fn flood_ann() {
  expect flood(remarks(125)).contains("Eve sits down. At table castle: Ann, ")
}

const floods_to_stall = 15

// Fills Ann's socket with talk, and leaves her 32 KB behind.
fn stall_ann() {
  for _ in 0..floods_to_stall { flood_ann() }
}

// Floods Ann every six seconds, which is as often as a table takes a join. Returns how many times.
fn flood_ann_for(time: Duration) -> Int {
  floods = time.seconds() / 6
  for _ in 0..floods {
    wait(6s)
    flood_ann()
  }

  floods
}

// What a flood can't do.

test "someone who joins and leaves over and over can't cut off a slow reader" {
  with_server(() => {
    _ = join("Bob")
    for _ in 0..25 { _ = send("Eve", "join castle Eve\nleave\n".repeat(100)) }
    expect not receive("Bob").contains("You fell too far behind.")
    expect send("Bob", "leave") == "You leave table castle.\n"
  })
}

test "someone who talks without pause can't cut off a slow reader" {
  with_server(() => {
    _ = join("Bob")
    for _ in 0..10 { _ = flood(remarks(100)) }
    news = receive("Bob")
    expect news.contains("Eve says: x") and news.ends_with("Eve leaves. At table castle: Bob.\n")
    expect send("Bob", "leave") == "You leave table castle.\n"
  })
}

test "someone who talks without pause can't bury the game, or drown out the others" {
  with_server(() => {
    _ = deal(["Ann", "Eve"], order: ["Ann", "Eve", "Cog"])
    for _ in 0..2 { _ = send("Eve", remarks(100)) }
    _ = receive("Ann")

    expect send("Eve", remarks(100)).count("Refused: That's too much talk. Try again in ") == 100
    expect send("Ann", "say Thank you") == "Ann says: Thank you\n"
    expect finish_game(["Ann", "Eve"]).contains("The secret endings:")
  })
}

test "a player who reads nothing through a long flood misses only talk" {
  set_time_limit(120s)
  with_server(() => {
    _ = join("Ann")
    stall_ann()
    floods = floods_to_stall + flood_ann_for(3m)

    // She may type before she has caught up.
    var news = if each(false, true) { receive("Ann") } else { "" }
    news += send("Ann", "say Back")
    expect news.count("Eve sits down.") == floods and news.count("Eve leaves.") == floods
    expect news.ends_with("Ann says: Back\n")
  })
}

test "a flood of talk doesn't cost a player who reads nothing her two minutes" {
  set_time_limit(120s)
  with_server(() => {
    _ = send("Ann", "join castle Ann\nrobot")
    stall_ann()
    _ = flood_ann_for(1m)
    var news = send("Eve", "join castle Eve\nstart")
    if news.contains("Your turn, Eve.") { news += send("Eve", "pass") }
    wait(115s)
    expect not news.contains("Ann is away") and not news.contains("Ann isn't here")
    expect send("Eve", "skip").starts_with("Refused: Ann may think for another ")
    wait(5s)
    expect send("Eve", "skip").starts_with("\nEve skips Ann's turn.\n")
  })
}

fn without_talk(news: Str) -> List<Text> {
  news.lines().filter(line => not line.contains(" says: ")).map(line => "{line}")
}

// Bea reads everything, so she shows what Ann should have been sent.
test "whatever is said, and however long she doesn't read, a player gets all the other news" (
  seed: u32,
) {
  set_time_limit(120s)
  with_server(() => {
    var rng = random.new(seed)
    for player in ["Ann", "Bea"] { _ = join(player) }
    _ = receive("Ann")
    var ann_read = "", bea_read = ""
    for _ in 0..40 {
      match rng.below(8) {
        0 => ann_read += receive("Ann")
        1 => bea_read += send("Bea", "robot\ndismiss Cog")
        2..=3 => wait(Duration.from_seconds(1 << rng.below(13)), jumps: 5)
        else => _ = flood(remarks(125 - rng.below(25), size: 252 - rng.below(100)))
      }

      bea_read += receive("Bea")
    }

    ann_read += send("Ann", "leave")
    expect without_talk(ann_read) == without_talk("{bea_read}You leave table castle.\n")
  })
}

// What does cut off someone who has stopped reading.

test "a guest who stops reading is cut off, and holds nobody up" {
  with_chatty_server(() => {
    _ = join("Bob")
    wait(10s)
    for _ in 0..25 {
      expect send("Ann", "join castle Ann\nleave").ends_with("You leave table castle.\n")
    }

    unread = write_bytes("Bob", "", 1s)
    expect unread.bytes().ends_with("\nYou fell too far behind.\n") and unread.is_closed()
    expect join("Ann").starts_with("Ann sits down. At table castle: Ann.\n")
  })
}

test "a player who never reads is cut off a minute after other news passes 64 KB" {
  set_time_limit(120s)
  with_server(() => {
    rejoin = rejoin_line(join("Ann"))
    stall_ann()
    others = ["Bea", "Cy"].map(player => rejoin_line(join(player)))
    var news = receive("Bea") + send("Bea", "start")
    while news.size < 31 << 10 {
      close("Cy")
      wait(6s)
      _ = send("Cy", others[1])
      news += receive("Bea")
    }

    expect not news.contains("Ann is away.")
    while not news.contains("Ann is away.") {
      expect news.size < 34 << 10
      close("Cy")
      wait(6s)
      _ = send("Cy", others[1])
      news += receive("Bea")
    }

    expect send("phone", rejoin).contains("Ann is back.\n")
  })
}

test "a connection that reads nothing is closed after ten minutes, once its seat has moved" {
  set_time_limit(120s)
  with_server(() => {
    rejoin = rejoin_line(join("Ann"))
    stall_ann()
    _ = send("phone", rejoin)
    if each(false, true) {
      wait(9m)
      expect receive("Ann").ends_with(seat_moved)
    } else {
      wait(605s)
      expect write_bytes("Ann", "", 1s).end is :truncated
    }

    expect send("phone", "say Here") == "Ann says: Here\n"
  })
}
