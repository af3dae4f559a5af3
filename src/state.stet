// The stored data, and the rules that every change to it has to keep.
import server/saved_state { Tx }
import server/store
import ./catalog { Catalog }
import ./roles

pub type State { pub catalog: Catalog = Catalog() }
pub State is store.Tables

pub const database = saved_state.Database<State>.new()

pub State is saved_state.Stored {
  keeps_members = true

  fn rules(before: State, after: State, edit tx: Tx) {
    State { catalog } = after  // A new table won't compile until it's listed here.

    by_curator = tx.role >= roles.curator or catalog.is_unchanged_since(before.catalog)
    tx.guard_rule("only curators change the catalog", by_curator)
  }
}
