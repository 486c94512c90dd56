// Carries the claims about single cues over to whole saved shows.
part of state

import ../cook { Cook, added }
import ../kitchen { Kitchen }

// A new broker starts out this way, and `State.rules` proves that every change keeps it so.
spec fn State.is_valid(self) -> Bool {
  every id: ShowId {
    if @shows.row(id) is some(show) { show.is_valid() and @has_cues_of(id, show) }
  }
}

pub proof fn new_state_is_valid() { claim State {}.is_valid() }

// No cue is missing, and what a show counts as used is what one of its cues has told the cooks.
spec fn State.has_cues_of(self, id: ShowId, show: Show) -> Bool {
  (every number in 1..=show.cue_count {
    @cues.row((id, number)) is some(cue) and cue.is_right_for(show.ingredients())
  })
    and every item, ingredient in show.ingredients() {
      if show.used_of(ingredient.name) is some(share) {
        any number in 1..=show.cue_count {
          action = @cues.row((id, number))?.action
          action == :add(item, share) or (action == :leave(item) and share.top == share.bottom)
        }
      }
    }
}

// **Totals, from end to end.** Takes any cook through the saved cues of any show that has ended, as
// following.stet does, and finds that they add up to the cook's latest totals. Only the prover
// calls it.
pub fn State.ended_show_adds_up(self, id: ShowId, kitchen: Kitchen) -> ProofOnly<Bool> {
  proved require @is_valid()
  claim result

  show = @shows.get(id) else return proof_only(true)
  if show.stage is not :ended { return proof_only(true) }
  var cook = Cook(kitchen, show.recipe)
  for sent in 0..show.cue_count {
    invariant every number in 1..=sent {
      every item in 0..show.ingredients().size {
        if @cues.row((id, number)) is some(cue) and cue.action.uses_up(item) {
          item < cook.items.size and added(cook.heard, item) == cook.latest_total(item)
        }
      }
    }

    cue = @cue(id, sent + 1) else return proof_only(false)
    _ = cook.follow(cue.action)
  }

  proof_only(
    every item in 0..show.ingredients().size { added(cook.heard, item) == cook.latest_total(item) },
  )
}
