// Handles one connection: it sends what's in the guest's outbox, and carries out each line.
import net
import shared_state { Tx }
import tasks
import server/listener
import ./command { Command }
import ./mail { GuestId, Refused }
import ./outbox
import ./park { Park, Shared }

const max_line_size = 256
const max_silence = 10m      // This doesn't apply at a table, where a player may wait for friends.
const time_to_catch_up = 1m  // How long a guest who fell too far behind has to read what's left.
const batch_size = 8 << 10   // Replies to lines that came together are sent together, up to this.

const welcome: Text = """
  Welcome to There and Back Story!
  Type join TABLE NAME to sit down with your friends, or rules, or help.
  """

pub const options: listener.Options = listener.Options {
  idle_timeout: max_silence,
  shutdown_timeout: 4s,
  files_per_connection: 0,
  memory_per_connection: outbox.max_unsent + (32 << 10),
  limits: tasks.Limits { cpu: :per_slice(10s), memory: 4 << 20 },
}

// However the connection ends, even in a panic, its Visit is dropped, and that runs the cleanup.
unique type Visit { guest: GuestId } cleanup see_out(guest)

fn see_out(guest: GuestId) {
  shared_state.change(Shared, (state, tx) => state.see_out(edit tx, guest))
}

// What a connection does next. A line that's too long is dropped as it arrives.
type Step = read_line | drop_line | answer(List<u8>)

pub fn handle(edit connection: listener.Connection) {
  // Any other read would wait for the guest without watching their mail, and so hold up the news.
  claim never uses Net.read except [listener.Connection.read_line_or]

  visit = Visit { guest: shared_state.change(Shared, (state, _) => state.admit()) }
  tell(visit.guest, welcome)

  // Mail goes out before every step. That includes an answer, since news that piled up during the
  // last send would crowd out the guest's own talk.
  var step: Step = :read_line
  while send_mail(edit connection, visit.guest) {
    step = match step {
      :read_line => read_line(edit connection, visit.guest)
      :drop_line => drop_line(edit connection, visit.guest)
      :answer(line) => match answer(visit.guest, line) {
        :stays => :read_line
        :quits => return sign_off(edit connection, visit.guest)
      }
    }
  }
}

fn read_line(edit connection: listener.Connection, guest: GuestId) -> Step {
  match wait_for_line(edit connection, guest) {
    :line(line) => :answer(line)
    :overflow => :drop_line
    :mail => :read_line
  }
}

fn drop_line(edit connection: listener.Connection, guest: GuestId) -> Step {
  match wait_for_line(edit connection, guest) {
    :line(_) => {
      tell(guest, "Refused: That line is too long.")
      :read_line
    }
    :overflow | :mail => :drop_line
  }
}

// What ended a wait. An overflow is more than a line may hold, and has been thrown away.
type Event = line(List<u8>) | overflow | mail

fn wait_for_line(edit connection: listener.Connection, guest: GuestId) -> Event {
  is_seated = shared_state.read(Shared, state => state.is_seated(guest))
  connection.idle_timeout = if is_seated { forever } else { max_silence }
  connection.mark_idle()
  line = connection.read_line_or(
    max_line_size,
    park.mail_for(guest),
    () => shared_state.read(Shared, state => state.outbox_of(guest).has_mail()),
  ) catch :too_long {
    connection.skip(connection.buffered().find_or_end('\n'))
    return :overflow
  }

  :line(line else return :mail)
}

type Outcome = stays | quits

fn answer(guest: GuestId, line: [u8]) -> Outcome {
  {
    request = command.parse(line)
    shared_state.change(Shared, (state, tx) => carry_out(edit state, edit tx, guest, request))
  } catch Refused(refused) {
    tell(guest, "Refused: {refused.why}")
    :stays
  }
}

fn carry_out(edit state: Park, edit tx: Tx, guest: GuestId, request: Command) -> Outcome {
  match request {
    :quit => return :quits
    :blank => {}
    :help => state.tell(edit tx, guest, command.help)
    :rules => state.tell(edit tx, guest, command.rules)
    :join(table_name, name) => state.join(edit tx, guest, table_name, name)
    :rejoin(table_name, key) => state.rejoin(edit tx, guest, table_name, key)
    :leave => state.leave(edit tx, guest)
    :robot => state.seat_robot(edit tx, guest)
    :dismiss(name) => state.dismiss(edit tx, guest, name)
    :say(remark) => state.say(edit tx, guest, remark)
    :act(action) => state.act(edit tx, guest, action)
  }

  :stays
}

fn tell(guest: GuestId, text: Str) {
  shared_state.change(Shared, (state, tx) => state.tell(edit tx, guest, text))
}

// Sends the guest's mail, unless it can wait for the reply to a line that has already arrived.
// Returns false once their outbox has closed.
fn send_mail(edit connection: listener.Connection, guest: GuestId) -> Bool {
  unsent = shared_state.read(Shared, state => state.outbox_of(guest).unsent())
  if unsent == 0 or (unsent < batch_size and connection.buffered().has('\n')) { return true }
  text = shared_state.change(Shared, (state, _) => state.begin_sending(guest))

  // Talk can fill a socket, so a time limit on the write would let it cut a player off.
  connection.write_timeout = forever
  tasks.cancel_when(
    () => {
      connection.send(text)
      connection.flush()
    },
    () => wait_to_give_up(guest),
  )

  connection.write_timeout = none
  shared_state.change(Shared, (state, _) => {
    state.finish_sending(guest)
    not state.outbox_of(guest).is_closed()
  })
}

// Runs during a send, and returns if the guest is to be disconnected for not reading it.
fn wait_to_give_up(guest: GuestId) {
  began = Clock.monotonic()
  while tasks.sleep(5s) is :woke {
    now = Clock.monotonic()
    (is_seated, fell_behind) = shared_state.read(
      Shared,
      state => (state.is_seated(guest), state.outbox_of(guest).fell_behind),
    )
    if fell_behind is some(since) and now - since >= time_to_catch_up { return }
    if not is_seated and now - began >= max_silence { return }
  }
}

// Sends what's left for a guest who has quit.
fn sign_off(edit connection: listener.Connection, guest: GuestId) {
  text = shared_state.change(Shared, (state, _) => state.begin_sending(guest))
  connection.send("{text}Goodbye!\n")
}

// The listener calls this whenever a connection ends, unless `handle` returned normally.
pub fn send_goodbye(socket: net.Conn, reason: listener.EndReason) {
  match reason {
    :full => _ = Net.write(socket, "The park is full. Try again later.\n")
    :draining => _ = Net.write(socket, "The park is closing. Goodbye!\n")
    :idle => _ = Net.write(socket, "You've been quiet for a while. Goodbye!\n")
    :too_long | :stopped(_) | :closed | :aborted => {}
  }
}
