// Why a line was refused. A refused line changes nothing.

pub type Code =
  | unknown  // It isn't a command, or isn't one for this kind of client.
  | bad      // An argument is missing, malformed or out of range.
  | denied   // The token is wrong, or the show is another host's.
  | missing  // There's no such show or ingredient.
  | exists   // The name is taken.
  | stage    // It's too early or too late in the show for that.
  | over     // The cue asks for more of an ingredient than is left.
  | unused   // The show can't end, because some of an ingredient is left.
  | number   // The cue's number is another cue's, or skips one.
  | full     // A quota is used up.
  | busy     // The broker can't do it now, but may later.

pub data Refusal { code: Code, reason: Text }

pub fn Refusal.new(code: Code, reason: Str) -> Refusal { Refusal { code, reason } }

pub fn Refusal.line(self) -> Text { "ERR {@code.name} {@reason}\n" }
