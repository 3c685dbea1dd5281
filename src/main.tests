// The servers that the tests in scenarios/ run, and the tests of starting and stopping one.
import tasks
import server/scenarios { checkpoint, run_command, send_sigterm }
import ./scenarios/helpers { join, receive }

const listen = ["--listen", "127.0.0.1:8090"]

pub fn with_server(scenario: fn()) { scenarios.run(main, settings: listen, scenario) }

pub fn with_chatty_server(scenario: fn()) { scenarios.run(chatty_main, settings: listen, scenario) }

// A server that sends 200 KB to whoever is connected after five seconds.
fn chatty_main() -> u8 {
  Options { listen: address } = cli.read<Options>("there-and-back") catch _ { return 2 }
  with Shared = park.new() {
    _ = listener.serve(
      address.host,
      address.port,
      connection.options,
      _ => {},
      client => connection.handle(edit client),
      connection.send_goodbye,
      background: () => {
        _ = tasks.sleep(5s)
        for _ in 0..200 {
          park.tell_everyone("x".repeat(1000))
          _ = tasks.sleep(10ms)
        }
      },
    )
  }

  0
}

test "a shutdown says goodbye, and doesn't wait for players" with scenarios {
  with_server(() => {
    _ = join("Ann")
    since = checkpoint()
    send_sigterm()
    expect since.exit_codes() == [0]
    expect checkpoint().at - since.at < 3000
    expect receive("Ann") == "The park is closing. Goodbye!\n"
  })
}

test "a bad option exits with 2 and a port in use with 1, and each says why" with scenarios {
  with_server(() => {
    (arguments, exit_code, why) = each(
      ("", 2, "--listen"),
      ("--listen nonsense", 2, "--listen"),
      ("--listen 127.0.0.1:8090", 1, "in use"),
    )

    ended = run_command(arguments)
    expect ended.exit_code == exit_code and ended.stdout == "" and ended.stderr.contains(why)
  })
}
