// cue-broker --listen HOST:PORT [--data DIR]
//
// Copies a cooking host's cues to every kitchen, in that kitchen's own measures. HOST_TOKENS says
// who may host, as in `ann:TOKEN,bo:TOKEN`. README.md describes the protocol.
import cli
import net
import system
import tasks
import server/config
import server/listener
import server/saved_state
import ./hosting
import ./state { database }
import ./talk

// Nothing is changed but by a host who has signed in.
claim never uses saved_state.Database.change except [hosting.serve]
claim never uses hosting.serve except [talk.handle_connection]

data Options is cli.Cli {
  listen: net.Address,  // where hosts and cooks connect
  data: cli.File?,      // the folder that holds the shows (data by default)
}

fn serve(address: net.Address, host_tokens: config.Tokens) {
  has_listened = listener.serve(
    address.host,
    address.port,
    talk.options,
    port => Console.line("listening on {address.line_with_port(port)}"),
    connection => talk.handle_connection(edit connection, host_tokens),
    talk.send_goodbye,
  )
  if not has_listened { tasks.quit(1) }
}

fn main() {
  system.private_file_modes()  // so that this machine's other users can't read what it saves
  options = cli.read<Options>("cue-broker")
  host_tokens = config.tokens_from_env("HOST_TOKENS")
  folder: Path = options.data?.path() else "data"
  with saved_state.Store = database.open_in(folder) {
    database.upkeep().run(() => serve(options.listen, host_tokens))
  }
}
