// A cook's connection. It reads the saved show at its own pace, so a slow cook needs no queue, and
// holds up nobody else.
import cores
import tasks
import server/listener
import ./cook { Cook }
import ./kitchen { Kitchen }
import ./recipe { Name }
import ./refusal { Refusal }
import ./requests { max_line_size }
import ./show { Progress }
import ./state { ShowId, State, database }

pub fn serve(edit connection: listener.Connection, name: Name, kitchen: Kitchen) {
  connection.idle_timeout = forever  // A cook may only listen. TCP keepalive drops a dead one.
  follow(edit connection, name, kitchen) catch Refusal(refused) { connection.send(refused.line()) }
}

spec fn has_sent_whole_show() -> Bool {
  last State.progress(_, _) returned seen
    and seen.stage is :ended
    and send_cue.calls.size >= seen.cue_count
}

fn follow(edit connection: listener.Connection, name: Name, kitchen: Kitchen) {
  claim before Cook.new(given, _) { given == kitchen }
  claim before Cook.list_lines(_) { send_cue never called }

  // Cues go out once each and in order, and it only finishes when an ended show has none left.
  claim before send_cue(number: next) { next == send_cue.calls.size + 1 }
  claim if succeeds { has_sent_whole_show() }
  claim before listener.Connection.send(_, bytes) { bytes != "END\n" or has_sent_whole_show() }

  id = database.state().find_show(name)
  connection.send("OK\n")
  loop {
    progress = database.state().progress(id)
    if progress.stage is not :draft { break }
    wait_for_news(edit connection, id, progress)
  }

  // A long list can take tens of milliseconds, and anyone can ask for one, so live cues don't wait
  // for it.
  recipe = database.state().show(id).recipe
  var cook = cores.compute(() => Cook(kitchen, recipe)) else fail listener.EndReason.draining
  connection.send(cook.list_lines())
  var sent = 0, has_caught_up = false
  loop {
    invariant sent == send_cue.calls.size

    progress = database.state().progress(id)
    if sent < progress.cue_count {
      sent += 1
      send_cue(edit connection, edit cook, id, sent)
    } else if progress.stage is :ended {
      if not cook.has_used_everything() { panic("a show can't end with an ingredient left") }
      return connection.send("END\n")
    } else if not has_caught_up {
      has_caught_up = true
      connection.send("LIVE\n")
    } else {
      wait_for_news(edit connection, id, progress)
    }
  }
}

fn send_cue(edit connection: listener.Connection, edit cook: Cook, id: ShowId, number: Int) {
  // The cook follows the saved cue as it is, and is sent the line for what that gives.
  claim before Cook.follow(_, action) {
    last State.cue(_, id, number) returned some(saved) and saved.action == action
  }

  claim before Cook.cue_line(_, shown, instruction, _) {
    shown == number and last Cook.follow(_, _) returned adapted and adapted == instruction
  }

  // Its note is the saved one, as it reads for this cook's servings.
  claim before Cook.cue_line(_, _, _, words) {
    last State.cue(_, id, number) returned some(saved)
      and words == saved.note_for(old cook.host_servings, old cook.kitchen.servings)
  }

  claim if succeeds {
    Cook.follow.calls.size == 1
      and any Cook.cue_line(_, _, _, _) returned line {
        any listener.Connection.send(_, sent) returned _ { sent == line.bytes }
      }
  }

  cue = database.state().cue(id, number) else panic("a show's cues are saved along with its count")
  instruction = cook.follow(cue.action)
  note = cue.note_for(cook.host_servings, cook.kitchen.servings)
  connection.send(cook.cue_line(number, instruction, note))
  connection.mark_idle()

  // Sending needn't wait, so a latecomer with a long way to catch up could hold up the live cooks.
  if not tasks.yield_now() { fail listener.EndReason.draining }
}

// Returns once the show may have moved on from `seen`.
fn wait_for_news(edit connection: listener.Connection, id: ShowId, seen: Progress) {
  news = database.watch(state => state.has_moved_on(id, seen)) catch cause {
    Log.line("can't watch a show: {cause}")
    fail listener.EndReason.aborted
  }

  connection.mark_idle()
  if connection.read_line_or(max_line_size, news.key, () => news.is_due()) is not none {
    fail Refusal(:unknown, "a cook only listens after JOIN")
  }
}
