// The routes by which a curator sees what a rule or a change would do to the saved works, before
// saving it.
import format { Flat }
import json { Json }
import server/http { Request, Response, Staff }
import server/verbs { Verbs }
import ./access
import ./catalog { Catalog }
import ./changes { Change }
import ./explanation { Submission }
import ./impact { ChangeImpact, Impact, Show, Weighted }
import ./paging { Wanted }
import ./refusals { Refusal }
import ./state { State, database }
import ./tag_rules { Rule, RuleId }

// After this long, a page ends with the work at hand, so any number of works can be checked.
const page_time = 5s

// It also ends once its impacts cite this many tags and viewers, so that it fits in memory.
const page_weight = 100_000

pub fn add_routes(edit router: http.Router<Text>) {
  router.with(http.Options { cpu: 30s }, group => {
    // allow(mass-assignment): the rule isn't saved.
    group.read("POST /rules/:id/preview", preview_rule)

    // allow(mass-assignment): nor is the change.
    group.read("POST /changes/preview", preview_change)
  })
}

// `T` is the impact of a rule, or of a change.
data AffectedWork<T> {
  artist: Text,
  work: Text,
  title: Text,
  submitted: Submission,
  impact: Flat<T>,
}

// `checked` counts the works that this page covers. All have been covered once `next` is none.
data Preview<T> { items: List<AffectedWork<T>> = [], checked: Int = 0, next: Text? }
Preview<T: Json> is Json { writes_null = true }

// One work that was checked, and the cursor for the work after it.
data CheckedWork<T> { affected: AffectedWork<T>?, next: Text? }

fn preview_rule(
  curator: Staff<Text>,
  request: Request,
  id: RuleId,
  wanted: Wanted,
  rule: Rule,
) -> Response {
  state = database.state()

  // This is the same edit that saving makes, so it's refused for the same reasons.
  var proposed = copy state.catalog

  // allow(lost-edit): a preview saves nothing.
  proposed.put_rule(id, rule) catch refusal { return refusal.to_response() }

  preview = preview_page(curator, request, state, wanted, work => {
    impact.of_rule(state.catalog, proposed, work)
  })

  http.json_of(200, preview)
}

data Showing is http.Query { show: Show = :audience }

// `version` is that of the catalog before the change.
data ChangePreview { version: Int, page: Flat<Preview<ChangeImpact>> }
ChangePreview is Json

type Proposal = accepted(Catalog) | refused(Refusal)

fn preview_change(
  curator: Staff<Text>,
  request: Request,
  wanted: Wanted,
  showing: Showing,
  change: Change,
) -> Response {
  state = database.state()

  // Saving makes this same call, so it's refused for the same reasons or leaves the same catalog.
  proposal = request.compute(() => {
    Proposal.accepted(state.catalog.after(change)) catch refusal { Proposal.refused(refusal) }
  })

  proposed = match proposal {
    :accepted(catalog) => catalog
    :refused(refusal) => return refusal.to_response()
  }

  preview = preview_page(curator, request, state, wanted, work => {
    impact.of_change(state.catalog, proposed, work, showing.show)
  })

  http.json_of(200, ChangePreview { version: state.catalog.version, page: Flat(preview) })
}

// `impact_on` returns none for a work that isn't to be listed.
fn preview_page<T: Weighted + Copy + Owned>(
  curator: Staff<Text>,
  request: Request,
  state: State,
  wanted: Wanted,
  impact_on: fn(Submission) -> T?,
) -> Preview<T> {
  fill_page(wanted, cursor => request.compute(() => check_next(curator, state, cursor, impact_on)))
}

// Checks one work at a time, since any of them may be slow, until the page is full or too heavy,
// its time is up or no works are left.
fn fill_page<T: Weighted + Owned, E>(
  wanted: Wanted,
  check_from: fn(Str) -> CheckedWork<T>? fails E,
) -> Preview<T> {
  deadline = Clock.monotonic() + page_time
  var preview = Preview<T> { next: wanted.from }, weight = 0
  while preview.next is some(cursor)
      and preview.items.size < wanted.limit
      and weight < page_weight
      and Clock.monotonic() < deadline {
    CheckedWork { affected, next } = check_from(cursor)
      else return Preview { ..preview, next: none }
    preview.checked += 1
    preview.next = next
    if take affected is some(work) {
      weight += work.impact.value.weight()
      preview.items.push(work)
    }
  }

  preview
}

// Checks the work that follows the cursor, or returns none if there isn't one.
fn check_next<T: Owned>(
  curator: Staff<Text>,
  state: State,
  cursor: Str,
  impact_on: fn(Submission) -> T?,
) -> CheckedWork<T>? {
  page = state.works.all()
    .page(cursor, 1, (key, stored) => (key, access.read_as_curator(curator, stored)))
  ((artist, id), work) = try page.items.first()
  submitted = work.submission()
  found = impact_on(submitted) else return CheckedWork { affected: none, next: page.next }
  affected = AffectedWork { artist, work: id, title: work.title, submitted, impact: Flat(found) }
  CheckedWork { affected, next: page.next }
}
