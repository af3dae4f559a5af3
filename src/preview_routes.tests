// A scene's clock stands still while the server computes, so these tests use works that sleep.
import json
import tasks
import ./names { Name }
import ./tags { TagId }
import ./viewers { Obstacle, Verdict }

fn affected(number: Int) -> AffectedWork<ChangeImpact> {
  common = Impact {
    hidden_from: [],
    revealed_to: ["all_ages"],
    gained_tags: [],
    lost_tags: [],
    label_before: :r15,
    label_after: :all_ages,
  }

  AffectedWork {
    artist: "ann",
    work: "{number}",
    title: "無題",
    submitted: Submission { tags: [], label: :all_ages },
    impact: Flat(ChangeImpact { common: Flat(common), newly_unresolved: [], newly_resolved: [] }),
  }
}

// A work's position is its id and its cursor. `check_at` returns none for one that isn't affected.
fn page_among(
  count: Int,
  wanted: Wanted,
  check_at: fn(Int) -> AffectedWork<ChangeImpact>?,
) -> Preview<ChangeImpact> {
  fill_page(wanted, cursor => {
    at = if cursor.is_empty() { 0 } else { cursor.to_int() else panic("a cursor is a position") }
    if at == count { return none }
    CheckedWork { affected: check_at(at), next: if at + 1 < count { "{at + 1}" } else { none } }
  })
}

fn page_of(
  is_affected: [Bool],
  wanted: Wanted,
  time_at: fn(Int) -> Duration,
) -> Preview<ChangeImpact> {
  page_among(is_affected.size, wanted, at => {
    _ = tasks.sleep(time_at(at))
    if is_affected[at] { affected(at) } else { none }
  })
}

test "a page ends after five seconds, even if it's empty, and the next goes on from there" {
  works = List.filled_by(60, at => at == 50)
  started = Clock.monotonic()
  first = page_of(works, Wanted {}, _ => 100ms)
  expect Clock.monotonic() - started == 5s
  expect first.items.is_empty() and first.checked == 50

  second = page_of(works, Wanted { from: first.next else panic("ten works are left") }, _ => 100ms)
  expect second.items.map(one => one.work) == ["50"]
  expect second.checked == 10 and second.next is none
}

test "a work that takes seven seconds has a page to itself" {
  page = page_of([true; 5], Wanted {}, _ => 7s)
  expect page.items.size == 1 and page.checked == 1 and page.next == "1"
}

test "however slow the works are, the pages list each affected one once" (works: List<Bool>) {
  time = each(0s, 300ms, 1m)
  var wanted = Wanted { limit: each(1, 7, 200) }, listed = List<Text>(), checked = 0
  loop {
    page = page_of(works, wanted, _ => time)
    expect page.items.size <= wanted.limit
    listed.append(page.items.map(one => one.work))
    checked += page.checked
    wanted.from = page.next else break
    expect page.checked > 0
  }

  expect checked == works.size
  expect listed == List.filled_by(works.size, at => at).filter(at => works[at]).map(at => "{at}")
}

type Milliseconds = Int where 0 <= it <= 20_000
data TimedWork { is_affected: Bool, slow_time: Milliseconds? }

test "a page begins no work after five seconds, whatever mix of quick and slow works it meets" (
  works: List<TimedWork>,
) {
  times = works.map(work => Duration.from_ms(work.slow_time else 1))
  var wanted = Wanted { limit: each(1, 7, 200) }, checked = 0
  loop {
    started = Clock.monotonic()
    page = page_of(works.map(work => work.is_affected), wanted, at => {
      expect Clock.monotonic() - started < 5s
      times[at]
    })

    expect Clock.monotonic() - started < 25s  // A request has 30.
    checked += page.checked
    wanted.from = page.next else break
    expect page.checked > 0 and wanted.from == "{checked}"
  }

  expect checked == works.size
}

const longest_id: TagId = "t".repeat(64)

// JSON takes six bytes for a control character.
const longest_name: Name = "猫" + "\u{1}".repeat(99)

// A work that gains and loses this many tags, and is hidden from each viewer by 100 muted tags and
// this many names, all newly unresolved.
fn heavy(
  number: Int,
  gained: Size,
  lost: Size,
  viewers: Size,
  names: Size = 0,
) -> AffectedWork<ChangeImpact> {
  var work = affected(number)
  hidden_by = List.filled(100, Obstacle.muted_tag(longest_id))
    + List.filled(names, Obstacle.unresolved_name(longest_name))
  work.impact.value.newly_unresolved = List.filled(names, longest_name)
  edit common = work.impact.value.common.value
  common.gained_tags = List.filled(gained, longest_id)
  common.lost_tags = List.filled(lost, longest_id)
  common.hidden_from = List.filled(viewers, Verdict { viewer: longest_id, sees: false, hidden_by })
  work
}

// There are 200 works, and all are affected.
fn heavy_page(from: Text, work_at: fn(Int) -> AffectedWork<ChangeImpact>) -> Preview<ChangeImpact> {
  page_among(200, Wanted { from, limit: 200 }, at => work_at(at))
}

test "a page of works that each gain 3,000 tags fits in a request's memory" {
  set_time_limit(120s)
  size = tasks.isolated(limits: tasks.Limits { memory: 256 << 20 }, () => {
    json.encode(heavy_page("0", at => heavy(at, 3_000, 0, 50))).size
  })

  expect size > 0
}

test "newly resolved and unresolved names count toward a page's size" {
  page = heavy_page("0", at => {
    var work = heavy(at, 0, 0, 0, 50)
    work.impact.value.newly_resolved = List.filled(50, longest_name)
    work
  })

  expect page.items.size == 125 and page.next == "125"
}

test "a name that hides a work counts as much toward a page's size, resolved or not" {
  name = each(Obstacle.unresolved_name(longest_name), Obstacle.shared_name(longest_name))
  page = heavy_page("0", at => {
    var work = affected(at)
    work.impact.value.common.value.hidden_from = [
      Verdict { viewer: "r15", sees: false, hidden_by: List.filled(100, name) },
    ]
    work
  })

  expect page.items.size == 125 and page.next == "125"
}

// Each tag that's gained or lost takes a rule of its own.
type TagCount = Int where 0 <= it <= 20_000
type ViewerCount = Int where 0 <= it <= 50
type NameCount = Int where 0 <= it <= 100

test "however much a rule does to each work, a page is under 32 MB and the next goes on from it" (
  changed: TagCount,
  viewers: ViewerCount,
  names: NameCount,
  are_gained: Bool,
) {
  set_time_limit(120s)
  (gained, lost) = if are_gained { (changed, 0) } else { (0, changed) }
  page = heavy_page("0", at => heavy(at, gained, lost, viewers, names))
  expect json.encode(page).size < 32_000_000
  expect page.checked > 0 and page.items.size == page.checked
  expect (page.next else "200") == "{page.checked}"
}
