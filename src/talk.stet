// The start and the end of every connection.
import net
import tasks
import server/auth_throttle
import server/config
import server/listener
import server/slots
import ./following
import ./hosting
import ./refusal { Refusal }
import ./requests { max_line_size }

const most_kept_for_hosts = 64

pub const options: listener.Options = listener.Options {
  request_read_timeout: 30s,
  shutdown_timeout: 4s,
  files_per_connection: 0,
  memory_per_connection: 160 << 10,  // a cook with the most tools and ingredients
  limits: tasks.Limits { cpu: :per_slice(10s), memory: 8 << 20 },
}

// Cooks stay as long as they like, so they can't have every connection, or a host who lost theirs
// couldn't get back to the show.
fn room_for_cooks() -> slots.Limit {
  connections = options.effective_max_connections()
  slots.Limit {
    name: "cooks",
    max_per_key: connections - min(connections / 8, most_kept_for_hosts),
  }
}

pub fn handle_connection(edit connection: listener.Connection, host_tokens: config.Tokens) {
  // A client only acts as a host under the name that their token belongs to.
  claim before hosting.serve(_, host) {
    last auth_throttle.verify_token_text(_, _, _) returned :valid(owner) and owner == host
  }

  claim before following.serve(_, show, kitchen) {
    last requests.parse_greeting(_) returned :join(asked, described)
      and asked == show
      and described == kitchen
  }

  connection.mark_idle()
  line = connection.read_line(max_line_size)
  greeting = requests.parse_greeting(line) catch refused { return connection.send(refused.line()) }
  match greeting {
    :join(show, kitchen) => slots.try_run(
      room_for_cooks(),
      "",
      () => following.serve(edit connection, show, kitchen),
    ) else fail listener.EndReason.full
    :host(token) => match auth_throttle.verify_token_text(connection.socket, token, host_tokens) {
      :valid(host) => hosting.serve(edit connection, host)
      :invalid => connection.send(Refusal(:denied, "that isn't a host's token").line())
      :try_later => connection.send(Refusal(:busy, "too many wrong tokens").line())
    }
  }
}

pub fn send_goodbye(socket: net.Conn, reason: listener.EndReason) {
  match reason {
    :full => _ = Net.write(socket, "BYE the broker is full\n")
    :draining => _ = Net.write(socket, "BYE the broker is stopping\n")
    :idle => _ = Net.write(socket, "BYE that took too long\n")
    :too_long => _ = Net.write(socket, "BYE that line is too long\n")
    :stopped(_) | :closed | :aborted => {}
  }
}
