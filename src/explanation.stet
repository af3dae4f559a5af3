// What the service makes of an artist's tags, and why.
import json { Json }
import ./catalog { Catalog, reordering_gives_same_tags }
import ./inference { Finding, could_supply, infer }
import ./labels { Decision, Label, Minimum }
import ./names { Name, Names }
import ./resolution { Resolution, Resolved, Unresolved, reordering_settles_names_alike, resolve }
import ./rulebook { Rulebook }
import ./tag_rules { Rule, RuleId }
import ./tags { TagId }
import ./viewers { Verdict }

pub data Submission is Json { tags: Names, label: Label }

pub data Explanation is Json {
  tags: List<ExplainedTag>,
  unresolved: List<Unresolved>,
  blocked: List<Blocked>,
  label: Decision,
  audience: List<Verdict>,
}

pub data ExplainedTag { tag: TagId, reason: Reason }

pub type Reason = named(Named) | inferred(Inferred)
pub Reason is Json { tag = :member("kind") }

// The artist's names that mean the tag, each with the clues that settled it if it's shared.
pub data Named { names: List<TypedName> }
pub data TypedName { name: Name, clues: List<TagId> = [] }

pub data Inferred { rule: RuleId, present: List<TagId>, absent: List<TagId> }

// A tag that the work lacks, and that `rule` would have added but for the tags in `by`.
pub data Blocked { tag: TagId, rule: RuleId, by: List<TagId> }

spec fn lists(tags: [ExplainedTag], tag: TagId) -> Bool {
  any one in tags { one.tag == tag }
}

spec fn is_named_by(one: ExplainedTag, name: Name) -> Bool {
  one.reason is :named(named) and any typed in named.names { typed.name == name }
}

// Each rule that's given as a reason is true of the tags that the artist is shown.
spec fn has_true_reasons(tags: [ExplainedTag]) -> Bool {
  every one in tags {
    if one.reason is :inferred(why) {
      (every tag in why.present { lists(tags, tag) })
        and every tag in why.absent { not lists(tags, tag) }
    }
  }
}

spec fn obeys_saved_rules(tags: [ExplainedTag], catalog: Catalog) -> Bool {
  every id: RuleId {
    if catalog.rules.row(id) is some(rule) { obeys(tags, rule) }
  }
}

// The work has the rule's tag, unless one of the rule's conditions isn't met.
spec fn obeys(tags: [ExplainedTag], rule: Rule) -> Bool {
  lists(tags, rule.then)
    or (any tag in rule.when { not lists(tags, tag) })
    or any tag in rule.unless { lists(tags, tag) }
}

// A rule that's given as the reason is one that gives this tag, on just the conditions shown.
spec fn quotes(one: ExplainedTag, why: Inferred, rule: Rule) -> Bool {
  rule.then == one.tag and rule.when == why.present and rule.unless == why.absent
}

// Each reason needs only tags of earlier steps, so following reasons never goes in a circle.
spec fn is_in_steps(tags: [ExplainedTag], found: Map<TagId, Finding>) -> Bool {
  every one in tags {
    if one.reason is :inferred(why) {
      every needed in why.present {
        found.get(needed) is some(earlier)
          and found.get(one.tag) is some(later)
          and earlier.step < later.step
      }
    }
  }
}

pub fn explain(catalog: Catalog, submission: Submission) -> Explanation {
  // Inference never lowers the artist's label, nor leaves it below that of one of the work's tags.
  claim result.label.chosen == submission.label and result.label.value.rank >= submission.label.rank
  claim every one in result.tags { result.label.value.rank >= catalog.tag(one.tag).label.rank }

  // Each of the artist's names gives the work a tag that it means, or is listed as unresolved. That
  // never happens to a name with a single meaning.
  claim every name in submission.tags {
    (any one in result.tags { is_named_by(one, name) })
      or (catalog.meanings(name).size != 1 and any one in result.unresolved { one.name == name })
  }

  claim every one in result.tags {
    if one.reason is :named(named) {
      not named.names.is_empty() and every typed in named.names {
        submission.tags.has(typed.name) and catalog.meanings(typed.name).has(one.tag)
      }
    }
  }

  // The work gets every tag that the saved rules call for.
  claim obeys_saved_rules(result.tags, catalog)

  // An inferred tag's reason is a saved rule whose conditions are met, and isn't circular.
  claim every one in result.tags {
    if one.reason is :inferred(why) {
      catalog.rules.row(why.rule) is some(rule) and quotes(one, why, rule)
    }
  }

  claim has_true_reasons(result.tags)
  claim any found: Map<TagId, Finding> { is_in_steps(result.tags, found) }

  // A viewer is said to see the work just when it's within their limit, and they muted none of its
  // tags.
  claim result.audience.size == catalog.viewers().size
  claim every at, viewer in catalog.viewers() {
    result.audience[at].viewer == viewer.id
      and result.audience[at].sees
        == (result.label.value.rank <= viewer.filter.up_to.rank
          and every one in result.tags { not viewer.filter.muted.has(one.tag) })
  }

  resolution = resolve(catalog, in_order(submission.tags))
  explained = explain_resolved(catalog, resolution, submission.label)
  prove every name in resolution.resolved {
    any one in explained.tags { is_named_by(one, name.name) }
  }

  prove every name in resolution.resolved { submission.tags.has(name.name) }
  prove every name in submission.tags { in_order(submission.tags).has(name) }
  explained
}

// A tag may have several good reasons. Sorting the names makes the one that's shown the same,
// whatever order they were typed in.
fn in_order(names: [Name]) -> List<Name> {
  claim every name: Name { result.has(name) == names.has(name) }

  var sorted = names.sorted()
  sorted.dedup()
  sorted
}

// The whole explanation is the same, whatever order the artist's names are in.
pub proof fn order_of_names_never_matters(catalog: Catalog, a: Submission, b: Submission) {
  require is_permutation(a.tags, b.tags), a.label == b.label
  claim if explain(catalog, a) returns first and explain(catalog, b) returns second {
    first == second
  }

  prove identical(a.tags.sorted(), b.tags.sorted())
}

// A work gets the same tags and unresolved names, whatever order the curators saved their rules in,
// and whatever ids they gave them.
pub proof fn order_of_rules_never_matters(a: Catalog, b: Catalog, work: Submission) {
  require a.is_reordering_of(b)
  claim if explain(a, work) returns first and explain(b, work) returns second {
    first.unresolved == second.unresolved
      and every tag: TagId { lists(first.tags, tag) == lists(second.tags, tag) }
  }

  if explain(a, work) returns _ and explain(b, work) returns _ {
    names = in_order(work.tags)
    reordering_settles_names_alike(a, b, names)
    reordering_gives_same_tags(a, b, resolve(a, names).resolved.map(one => one.tag), :any_rule)
  }
}

fn explain_resolved(catalog: Catalog, resolution: Resolution, chosen: Label) -> Explanation {
  claim obeys_saved_rules(result.tags, catalog)
  spec named = resolution.resolved.map(one => one.tag)
  claim catalog.rulebook_for(named, :any_rule) returns _
  claim infer(catalog.rulebook_for(named, :any_rule), named) returns _
  claim every tag: TagId {
    lists(result.tags, tag) == infer(catalog.rulebook_for(named, :any_rule), named).has(tag)
  }

  claim result.unresolved == resolution.unresolved
  claim every name in resolution.resolved { lists(result.tags, name.tag) }
  claim every one in result.tags { credits_names(one, resolution.resolved) }

  given = resolution.resolved.map(one => one.tag)
  book = catalog.rulebook_for(given, :any_rule)
  (tags, blocked) = apply_rules(book, resolution.resolved)

  // A rule that isn't in the book needs a tag that nothing could supply, so it's obeyed too.
  prove obeys_saved_rules(tags, catalog) by {
    prove every one in tags { could_supply(book.rules, given, one.tag) }
    prove every _, rule in book.rules { obeys(tags, rule) }
  }

  minimums = tags.map(one => Minimum { label: catalog.tag(one.tag).label, source: :tag(one.tag) })
    + resolution.unresolved.filter_map(name => minimum_for(name, catalog))

  label = labels.decide(chosen, minimums)
  tag_set = Set.of(tags.map(one => one.tag))
  Explanation {
    tags,
    unresolved: resolution.unresolved,
    blocked,
    label,
    audience: catalog.viewers().map(viewer => viewer.judge(label.value, tag_set)),
  }
}

fn apply_rules(book: Rulebook, resolved: [Resolved]) -> (List<ExplainedTag>, List<Blocked>) {
  claim has_true_reasons(result.0)
  claim every tag: TagId {
    lists(result.0, tag) == infer(book, resolved.map(one => one.tag)).has(tag)
  }

  claim every one in result.0 {
    if one.reason is :inferred(why) {
      book.rules.get(why.rule) is some(rule) and quotes(one, why, rule)
    }
  }

  claim every one in result.0 { credits_names(one, resolved) }
  claim is_in_steps(result.0, infer(book, resolved.map(one => one.tag)))

  found = infer(book, resolved.map(one => one.tag))
  var tags = List<ExplainedTag>()
  for tag, finding in found {
    invariant every one in tags { found.has(one.tag) and is_true_of(one.reason, found) }
    invariant every one in tags {
      if one.reason is :inferred(why) {
        book.rules.get(why.rule) is some(rule) and quotes(one, why, rule)
      }
    }

    invariant is_in_steps(tags, found)
    invariant every one in tags { credits_names(one, resolved) }
    invariant every done, _ in found { _rest.has(done) or lists(tags, done) }

    tags.push(ExplainedTag { tag, reason: reason_for(tag, finding, book, resolved) })
  }

  tags.sort_by(one => one.tag[..])
  prove every tag: TagId { lists(tags, tag) == found.has(tag) }
  (tags, blocked_rules(book, found))
}

// A tag's reason has just the names that were resolved to it, and is a rule only if there are none.
spec fn credits_names(one: ExplainedTag, resolved: [Resolved]) -> Bool {
  (every name in resolved {
    if name.tag == one.tag { is_named_by(one, name.name) }
  })
    and if one.reason is :named(named) {
      not named.names.is_empty() and every typed in named.names {
        any name in resolved { name.tag == one.tag and name.name == typed.name }
      }
    }
}

spec fn is_true_of(reason: Reason, found: Map<TagId, Finding>) -> Bool {
  :inferred(why) = reason else return true
  (every tag in why.present { found.has(tag) }) and every tag in why.absent { not found.has(tag) }
}

fn reason_for(tag: TagId, finding: Finding, book: Rulebook, resolved: [Resolved]) -> Reason {
  match finding.rule {
    some(rule) =>
      :inferred(Inferred { rule, present: book.rules[rule].when, absent: book.rules[rule].unless })
    none => :named(Named {
      names: resolved
        .filter(one => one.tag == tag)
        .map(one => TypedName { name: one.name, clues: one.clues }),
    })
  }
}

// A shared name means one of its candidates, so it calls for the lowest of their labels. Otherwise
// a name whose every meaning is adult would pass as suiting all ages.
fn minimum_for(name: Unresolved, catalog: Catalog) -> Minimum? {
  possible = name.candidates.map(candidate => catalog.tag(candidate.tag).label)
  Minimum { label: try possible.min_by(label => label.rank), source: :unresolved_name(name.name) }
}

fn blocked_rules(book: Rulebook, found: Map<TagId, Finding>) -> List<Blocked> {
  blocked = book.rules.filter_map((id, rule) => {
    if found.has(rule.then) or not rule.when.all(tag => found.has(tag)) { return none }
    Blocked { tag: rule.then, rule: id, by: rule.unless.filter(tag => found.has(tag)) }
  })

  blocked.sorted_by(one => one.rule[..])
}
