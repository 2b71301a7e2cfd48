// The stored data, and the rules that every change to it has to follow.
part access

import error
import server/saved_state { Tx }
import server/store
import ./game { Game }

pub data GameIndexes { instructor: store.Index<Text> }

pub GameIndexes is store.Indexes<Text, Game> {
  fn add_keys(edit self, _id: Text, game: Game) { @instructor.add(game.instructor) }
}

pub type State { pub games: store.Table<Text, Game, store.InMemory, GameIndexes> = store.Table() }
pub State is store.Tables

pub const database = saved_state.Database<State>.new()

pub State is saved_state.Stored {
  keeps_members = true

  // This runs after every change, whichever route or job made it.
  fn rules(before: State, after: State, edit tx: Tx) {
    // A new table won't compile until it's listed here.
    State { games } = after

    settings_are_fixed = games.all_changes(before.games, (_, was, now) => {
      was is none and now?.instructor == tx.user_id
    })

    kept_settings =
      tx.keeps_rule("a game keeps its instructor and its settings", settings_are_fixed)
    proved require kept_settings
  }
}
