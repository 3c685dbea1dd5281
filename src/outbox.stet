// The output that one guest has yet to be sent, and the limits on it.

pub const max_unsent = 64 << 10       // A guest who falls further behind than this is disconnected.
const room_for_talk = max_unsent / 2  // The other half holds a minute of any other news.

// Output waits here until `begin_sending` takes it, and counts as unsent until `finish_sending`.
pub type Outbox {
  waiting: Text = "",
  being_sent: Size = 0,
  pub readonly fell_behind: MonotonicTime? = none,  // when the unsent output passed its limit
}

pub fn Outbox.new() -> Outbox { Outbox {} }

pub fn Outbox.unsent(self) -> Int { @being_sent + @waiting.size }

pub fn Outbox.has_mail(self) -> Bool { @waiting != "" }

pub fn Outbox.has_room_for_talk(self, line: Str) -> Bool { @unsent() + line.size < room_for_talk }

// A guest who falls behind is told so in place of the text, and nothing is added after that.
pub fn Outbox.add(edit self, text: Str) {
  if @fell_behind is not none { return }
  has_room = @unsent() + text.size <= max_unsent
  if not has_room { @fell_behind = Clock.monotonic() }
  @waiting.add(if has_room { "{text}\n" } else { "You fell too far behind.\n" })
}

pub fn Outbox.begin_sending(edit self) -> Text {
  @being_sent = @waiting.size
  replace(edit @waiting, "")
}

pub fn Outbox.finish_sending(edit self) { @being_sent = 0 }

// The guest fell behind, and has been sent all that they ever will be.
pub fn Outbox.is_closed(self) -> Bool { @fell_behind is not none and @unsent() == 0 }

test "an outbox that falls behind during a send stays open until it has said so" {
  var outbox = Outbox()
  outbox.add("x".repeat(60 << 10))
  _ = outbox.begin_sending()
  for text in ["y".repeat(4 << 10), "z"] { outbox.add(text) }
  outbox.finish_sending()
  expect not outbox.is_closed()

  expect outbox.begin_sending() == "You fell too far behind.\n" and not outbox.is_closed()
  outbox.finish_sending()
  expect outbox.is_closed()
}
