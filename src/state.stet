// The stored data, and the rules that every change to it has to keep.
import server/private_rows { Private }
import server/saved_state { Tx }
import server/store
import ./catalog { Catalog }
import ./explanation { Submission }
import ./labels { Label }
import ./names { Names }
import ./roles

const max_works_per_artist = 10_000

pub type Title = Text where 1 <= it.char_count() <= 200

// Only what the artist sent is saved. The rest is worked out on each read, so it's never out of
// date.
pub data Work { title: Title, tags: Names, label: Label }

pub fn Work.submission(self) -> Submission { Submission { tags: @tags, label: @label } }

pub type State {
  pub catalog: Catalog = Catalog(),
  pub works: store.Table<(Text, Text), Private<Work>> = store.Table(),  // by artist and id
}

pub State is store.Tables

pub const database = saved_state.Database<State>.new()

// Deletes a removed member's works. The library calls it as that member.
pub fn State.remove_member(edit self, edit tx: Tx, _member_id: Str) {
  State { catalog: _, works: _ } = self  // A new table won't compile until it's listed here.
  _ = @works.remove_range(:under(tx.user_id))
}

pub State is saved_state.Stored {
  keeps_members = true

  fn rules(before: State, after: State, edit tx: Tx) {
    State { catalog, works } = after  // A new table won't compile until it's listed here.

    by_curator = tx.role >= roles.curator or catalog.is_unchanged_since(before.catalog)
    kept_by_curator = tx.keeps_rule("only curators change the catalog", by_curator)
    proved require kept_by_curator

    // So two requests that see the same version see the same catalog.
    counted =
      catalog.version == before.catalog.version + 1 or catalog.is_unchanged_since(before.catalog)
    kept_counted = tx.keeps_rule("the version rises by one whenever the catalog changes", counted)
    proved require kept_counted

    only_own = works.all_changes(before.works, ((artist, _), _, _) => artist == tx.user_id)
    kept_only_own = tx.keeps_rule("an artist changes only their own works", only_own)
    proved require kept_only_own

    true_owner = works.all_new_values(before.works, row => row.owner, id => id == tx.user_id)
    kept_true_owner = tx.keeps_rule("a work belongs to the artist who saved it", true_owner)
    proved require kept_true_owner

    tx.guard_rule(
      "an artist has at most 10,000 works",
      works.count_under(tx.user_id) <= max_works_per_artist,
      message: "You have too many works.",
    )

    // No change makes a tag depend on its own absence, or leaves a definition that names a missing
    // tag. These are proved and never run, since a test would have to read every rule.
    if not tx.skips_proof {
      proved require if before.catalog.has_no_cycle() { catalog.has_no_cycle() }
      proved require if before.catalog.has_no_missing_tag() { catalog.has_no_missing_tag() }
    }
  }
}

pub proof fn new_state_has_no_cycle() { claim State {}.catalog.has_no_cycle() }
pub proof fn new_state_has_no_missing_tag() { claim State {}.catalog.has_no_missing_tag() }
