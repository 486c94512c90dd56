// What the broker saves, and the rules that every change to it has to follow.
import server/saved_state
import server/store
import ./recipe { Name, Servings }
import ./refusal { Refusal }
import ./show { Show }

const max_shows_per_host = 100

// A name can be used again once its show is deleted, but an ID can't. So connections hold IDs.
pub type ShowId = Text

data ShowIndexes { name: store.Index<Text>, host: store.Index<Text> }

ShowIndexes is store.Indexes<ShowId, Show> {
  fn add_keys(edit self, _id: ShowId, show: Show) {
    @name.add_unique(show.name)
    @host.add(show.host)
  }
}

pub type State { shows: store.Table<ShowId, Show, store.InMemory, ShowIndexes> = store.Table() }

pub State is store.Tables

pub const database = saved_state.Database<State>.new()

pub State is saved_state.Stored {
  fn rules(_before: State, _after: State, edit _tx: saved_state.Tx) {}
}

pub fn State.create_show(edit self, id: ShowId, host: Str, name: Name, servings: Servings) {
  show = Show(name, host, servings)
  if @shows.has_conflict(id, show) {
    fail Refusal(:exists, "there is already a show called {name}")
  }

  if @shows.count_by(it => it.host, host) >= max_shows_per_host {
    fail Refusal(:full, "a host can keep {max_shows_per_host} shows")
  }

  @shows.insert(id, show)
}
