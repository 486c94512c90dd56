// Carries the claims about single cues over to whole saved shows.
part of state

import ../cook { Cook, added }
import ../kitchen { Kitchen }
import ../measure { amount }

// A new broker starts out this way, and `State.rules` proves that every change keeps it so.
spec fn State.is_valid(self) -> Bool {
  every id: ShowId {
    if @shows.row(id) is some(show) { show.is_valid() and @has_cues_of(id, show) }
  }
}

pub proof fn new_state_is_valid() { claim State {}.is_valid() }

// No cue is missing, and what a show counts as used is what one of its cues has told the cooks.
spec fn State.has_cues_of(self, id: ShowId, show: Show) -> Bool {
  (every number in 1..=show.cue_count {
    @cues.row((id, number)) is some(cue) and cue.is_right_for(show.recipe)
  })
    and every item, ingredient in show.recipe.ingredients {
      if show.used_of(ingredient.name) is some(share) {
        any number in 1..=show.cue_count { @cues.row((id, number))?.action == :add(item, share) }
      }
    }
}

// **Totals, from end to end.** Takes any cook through the saved cues of any show that has ended, as
// following.stet does, and finds that they add up to the cook's list. Only the prover calls it.
pub fn State.ended_show_adds_up(self, id: ShowId, kitchen: Kitchen) -> ProofOnly<Bool> {
  proved require @is_valid()
  claim result

  show = @shows.get(id) else return proof_only(true)
  if show.stage is not :ended { return proof_only(true) }
  list = Cook(kitchen, show.recipe)
  var cook = copy list
  for sent in 0..show.cue_count {
    invariant every item, listed in list.items {
      cook.items[item].tally.listed == listed.tally.listed
    }

    invariant every item, listed in list.items {
      added(cook.heard, item) <= amount(listed.tally.listed)
    }

    invariant every number in 1..=sent {
      if @cues.row((id, number))?.action is some(:add(item, used)) and used.top == used.bottom {
        item < list.items.size and added(cook.heard, item) == amount(list.items[item].tally.listed)
      }
    }

    cue = @cue(id, sent + 1) else return proof_only(false)
    _ = cook.follow(cue.action)
  }

  proof_only(
    every item, listed in list.items { added(cook.heard, item) == amount(listed.tally.listed) },
  )
}
