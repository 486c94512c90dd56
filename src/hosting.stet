// A host's connection. Each command gets one line in reply, once its change is on disk.
import error
import server/listener
import server/rules
import ./refusal { Refusal }
import ./requests { HostCommand, max_line_size }
import ./state { database }

type Session { host: Text }

pub fn serve(edit connection: listener.Connection, host: Str) {
  connection.idle_timeout = forever  // A host may have nothing to say while the bread rises.
  var session = Session { host }
  connection.send("OK {host}\n")
  loop {
    connection.mark_idle()
    line = connection.read_line(max_line_size)
    reply = session.run(requests.parse_host_command(line)) catch failure {
      match failure {
        // The client may be speaking another protocol, so its later lines mustn't run.
        Refusal(refused) if refused.code is :unknown => return connection.send(refused.line())
        Refusal(refused) => refused.line()
        error.Error(cause) => {
          Log.line("can't save a change: {cause}")

          // Commands that were sent behind this one mustn't overtake it, so the connection ends.
          return connection.send("BYE that may not have been saved\n")
        }
      }
    }

    connection.send(reply)
  }
}

fn Session.run(edit self, command: HostCommand) -> Text {
  match command {
    :new(name, servings) => {
      database.change(
        rules.no_caller(),
        (state, tx) => state.create_show(tx.new_id(), @host, name, servings),
      )
      "OK\n"
    }
  }
}
