// What the broker saves, and the rules that every change to it has to follow.
part proofs/state

import server/saved_state
import server/store
import ./cue { Call, Cue }
import ./recipe { Ingredient, Name, Servings }
import ./refusal { Refusal }
import ./show { Progress, Show }

const max_shows_per_host = 100

// A name can be used again once its show is deleted, but an ID can't. So connections hold IDs.
pub type ShowId = Text

// What a host can do to a show.
pub type Change = add_ingredient(Ingredient) | open | publish(call: Call, number: Int?) | end

data ShowIndexes { name: store.Index<Text>, host: store.Index<Text> }

ShowIndexes is store.Indexes<ShowId, Show> {
  fn add_keys(edit self, _id: ShowId, show: Show) {
    @name.add_unique(show.name)
    @host.add(show.host)
  }
}

pub type State {
  shows: store.Table<ShowId, Show, store.InMemory, ShowIndexes> = store.Table(),
  cues: store.Table<(ShowId, Int), Cue> = store.Table(),  // numbered from 1
}

pub State is store.Tables

pub const database = saved_state.Database<State>.new()

pub State is saved_state.Stored {
  // This runs after every change, and nothing is saved if a rule is broken.
  fn rules(before: State, after: State, edit tx: saved_state.Tx) {
    recipes_are_fixed = after.shows.all_changes(before.shows, (_, was, now) => match (was, now) {
      (some(earlier), some(later)) => earlier.stage is :draft or later.recipe == earlier.recipe
      else => true
    })

    kept_recipes =
      tx.keeps_rule("what's listed never changes once cooks have their lists", recipes_are_fixed)
    proved require kept_recipes

    cues_are_fixed = after.cues.all_changes(
      before.cues,
      (key, was, _) => was is none or not after.shows.has(key.0),
    )
    kept_cues =
      tx.keeps_rule("a published cue stays as it is until its show is deleted", cues_are_fixed)
    proved require kept_cues

    shows_go_forward = after.shows.all_changes(before.shows, (_, was, now) => match (was, now) {
      (some(earlier), some(later)) => later.host == earlier.host
        and later.name == earlier.name
        and Int(later.stage) >= Int(earlier.stage)
        and (later.cue_count == earlier.cue_count
          or (earlier.stage is :live and later.cue_count > earlier.cue_count))
      else => true
    })

    kept_shows =
      tx.keeps_rule("a show keeps its host and name, and only moves forward", shows_go_forward)
    proved require kept_shows

    has_one_show = after.shows.all_changes(before.shows, (id, _, _) => {
      after.shows.all_changes(before.shows, (other, _, _) => other == id)
        and after.cues.all_changes(before.cues, (key, _, _) => key.0 == id)
    })

    kept_others = tx.keeps_rule("a change to one show leaves the others alone", has_one_show)
    proved require kept_others

    if not tx.skips_proof {
      proved require if before.is_valid() { after.is_valid() }
    }
  }
}

// Whether every other show, and each of its cues, is as it was.
spec fn State.differs_only_in(self, was: State, id: ShowId) -> Bool {
  (every other: ShowId {
    other == id or identical(@shows.row(other), was.shows.row(other))
  }) and every key: (ShowId, Int) { key.0 == id or @cues.row(key) == was.cues.row(key) }
}

pub fn State.create_show(edit self, id: ShowId, host: Str, name: Name, servings: Servings) {
  claim @differs_only_in(old self, id)
  claim if succeeds {
    (old @shows).row(id) is none
      and @shows.row(id) is some(show)
      and show.host == host
      and show.name == name
      and show.recipe.servings == servings
  }

  show = Show(name, host, servings)
  if @shows.has_conflict(id, show) {
    fail Refusal(:exists, "there is already a show called {name}")
  }

  if @shows.count_by(it => it.host, host) >= max_shows_per_host {
    fail Refusal(:full, "a host can keep {max_shows_per_host} shows")
  }

  @shows.insert(id, show)
}

pub fn State.find_show(self, name: Name) -> ShowId {
  claim if succeeds { @shows.row(result) is some(show) and show.name == name }

  (id, _) =
    @shows.find(it => it.name, name) else fail Refusal(:missing, "there is no show called {name}")
  id
}

const deleted = Refusal(:missing, "the show has been deleted")

pub fn State.show(self, id: ShowId) -> Show { @shows.get(id) else fail deleted }

// Every cook asks this after every change, so it doesn't copy the recipe as `show` does.
pub fn State.progress(self, id: ShowId) -> Progress {
  @shows.read(id, show => show.progress()) else fail deleted
}

pub fn State.cue(self, id: ShowId, number: Int) -> Cue? { @cues.get((id, number)) }

pub fn State.has_moved_on(self, id: ShowId, seen: Progress) -> Bool {
  @shows.read(id, show => show.progress()) != seen
}

// Every change to a show begins here.
pub fn State.hosted_show(self, id: ShowId, host: Str) -> Show {
  claim if succeeds { result.host == host }

  show = @show(id)
  if show.host != host { fail Refusal(:denied, "that is another host's show") }
  show
}

pub fn State.edit_show(edit self, id: ShowId, host: Str, change: Change) -> Progress {
  claim @differs_only_in(old self, id)
  claim if succeeds {
    (old @shows).get(id) is some(earlier) and earlier.host == host
  }

  claim if succeeds {
    @shows.get(id) is some(later) and later.cue_count == result.cue_count
  }

  // A numbered cue is only ever added under its own number, so it can't be added twice.
  claim if succeeds
      and change is :publish(_, some(number))
      and (old @shows).get(id) is some(earlier) {
    result.cue_count == earlier.cue_count
      or (result.cue_count == number and number == earlier.cue_count + 1)
  }

  // A host who's told OK has had that very call saved, under the number that they're told.
  claim if succeeds and change is :publish(call, number) {
    @cues.row((id, number else result.cue_count)) is some(cue) and cue.call == call
  }

  claim if succeeds and (old @shows).row(id) is some(earlier) and @shows.row(id) is some(later) {
    later.recipe.servings == earlier.recipe.servings and match change {
      :add_ingredient(ingredient) =>
        later.recipe.ingredients == earlier.recipe.ingredients + [ingredient]
      :open => later.recipe == earlier.recipe and later.stage is :live
      :end => later.stage is :ended
      :publish(Call { direction: :add(name, dose), .. }, _)
        if later.cue_count != earlier.cue_count => @cues.row((id, later.cue_count)) is some(cue)
          and earlier.is_next_add(name, dose, cue.action)
      :publish(Call { direction: :leave(name), .. }, _)
        if later.cue_count != earlier.cue_count => every other: Text {
          other == name or later.used_of(other) == earlier.used_of(other)
        }
      :publish(_, _) => every name: Text { later.used_of(name) == earlier.used_of(name) }
    }
  }

  var show = @hosted_show(id, host)
  match change {
    :add_ingredient(ingredient) => show.add_ingredient(ingredient)
    :open => show.open()
    :end => show.end()
    :publish(call, some(number)) if number != show.cue_count + 1 => @check_repeat(id, call, number)
    :publish(call, _) => {
      published = show.publish(call)
      @cues.insert((id, show.cue_count), published)
    }
  }

  progress = show.progress()
  @shows.put(id, show)
  progress
}

// A host who got no reply can't tell whether a cue went out. So they may send it again under the
// same number, which succeeds and tells the cooks nothing.
fn State.check_repeat(self, id: ShowId, call: Call, number: Int) {
  if @cue(id, number)?.call != call {
    fail Refusal(:number, "the next cue is number {@progress(id).cue_count + 1}")
  }
}

pub fn State.delete_show(edit self, id: ShowId, host: Str) {
  claim if succeeds { (old @shows).get(id) is some(show) and show.host == host }
  claim @differs_only_in(old self, id)
  claim if succeeds {
    @shows.row(id) is none and every number: Int { @cues.row((id, number)) is none }
  }

  _ = @hosted_show(id, host)
  for key in @cues.all().under(id).keys() { @cues.remove(key) }

  @shows.remove(id)
}
