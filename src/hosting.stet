// A host's connection. Each command gets one line in reply, once its change is on disk.
import error
import server/listener
import server/rules
import ./refusal { Refusal }
import ./requests { HostCommand, max_line_size }
import ./state { ShowId, State, database }

// NEW and RESUME choose the show that the other commands change.
type Session { host: Text, show: ShowId? = none }

pub fn serve(edit connection: listener.Connection, host: Str) {
  claim before State.create_show(host: named) { named == host }
  claim before State.edit_show(host: named) { named == host }
  claim before State.delete_show(host: named) { named == host }

  connection.idle_timeout = forever  // A host may have nothing to say while the bread rises.
  var session = Session { host }
  connection.send("OK {host}\n")
  loop {
    connection.mark_idle()
    line = connection.read_line(max_line_size)

    // If this line is refused, those sent behind it mustn't change the show that was chosen before.
    if requests.chooses_a_show(line) { session.show = none }
    reply = session.run(requests.parse_host_command(line)) catch failure {
      match failure {
        // The client may be speaking another protocol, so its later lines mustn't run.
        Refusal(refused) if refused.code is :unknown => return connection.send(refused.line())
        Refusal(refused) => refused.line()
        error.Error(cause) => {
          Log.line("can't save a change: {cause}")

          // Commands that were sent behind this one mustn't overtake it, so the connection ends.
          return connection.send("BYE that may not have been saved\n")
        }
      }
    }

    connection.send(reply)
  }
}

fn Session.run(edit self, command: HostCommand) -> Text {
  claim before State.edit_show(host: named, change: made) {
    named == old @host and command == :change(made)
  }

  match command {
    :new(name, servings) => {
      @show = database.change(rules.no_caller(), (state, tx) => {
        id = tx.new_id()
        state.create_show(id, @host, name, servings)
        id
      })

      "OK\n"
    }
    :resume(name) => {
      state = database.state()
      id = state.find_show(name)
      show = state.hosted_show(id, @host)
      @show = id
      "OK {show.stage.name} {show.cue_count}\n"
    }
    :delete(name) => {
      database.change(
        rules.no_caller(),
        (state, _) => state.delete_show(state.find_show(name), @host),
      )
      "OK\n"
    }
    :change(change) => {
      id = @show else fail Refusal(:missing, "choose a show with NEW or RESUME")
      progress =
        database.change(rules.no_caller(), (state, _) => state.edit_show(id, @host, change))
      if change is :publish(_, number) { "OK {number else progress.cue_count}\n" } else { "OK\n" }
    }
  }
}
