// there-and-back --listen HOST:PORT
//
// Serves There and Back Story to players who connect with a line-by-line client, such as nc.
import cli
import net
import tasks
import server/listener
import ./connection
import ./game { Game }
import ./park { Shared }
import ./party { Party }

// party/secrecy.stet has a proof for each of these. Any other way to reach a player, or to read a
// player's secrets, needs one too. The stories that the park keeps have theirs.
claim never uses Party.tell except [
  Party.join,
  Party.rejoin,
  Party.leave,
  Party.seat_robot,
  Party.dismiss,
  Party.say,
  Party.act,
]

claim never uses Game.secrets_of except [Party.rejoin, Party.leave, Party.act]

data Options is cli.Cli {
  listen: net.Address,  // where players connect
}

// The exit code is 2 for a bad option, and 1 for any other failure.
fn main() {
  Options { listen: address } = cli.read<Options>("there-and-back")
  with Shared = park.new() {
    has_listened = listener.serve(
      address.host,
      address.port,
      connection.options,
      port => Console.line("listening on {address.line_with_port(port)}"),
      client => connection.handle(edit client),
      connection.send_goodbye,
    )
    if not has_listened { tasks.quit(1) }
  }
}
