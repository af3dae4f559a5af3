// What the service makes of an artist's tags, and why.
part explanation_terms, proofs/explaining

import json { Json }
import ./catalog { Catalog, inference_is_exact, reordering_gives_same_tags }
import ./inference { Finding, could_supply, infer, is_earlier, is_obeyed }
import ./labels { Decision, Label, Minimum, Source }
import ./meanings {
  Effect, WorkTags, bars, calls_for, calls_for_an_own_label, calls_for_just, effects_of, has_effect,
  hides, is_cited_as, is_suggested, judges_names_alike, label_of, may_mean,
  reordering_judges_names_alike, suggestion_counts,
}
import ./names { Citation, Name, Names }
import ./resolution {
  Outcome, Resolution, Resolved, Unresolved, no_meaning_is_lost, outcomes_of,
  reordering_settles_names_alike, resolve,
}
import ./rulebook { Rulebook }
import ./tag_rules { Rule, RuleId }
import ./tags { TagId }
import ./viewers { Verdict, Viewer }

pub data Submission is Json { tags: Names, label: Label }

pub data Explanation is Json {
  tags: List<ExplainedTag>,
  unresolved: List<Unresolved>,
  blocked: List<Blocked>,
  label: Decision,
  audience: List<Verdict>,
}

pub data ExplainedTag { tag: TagId, reason: Reason }

pub type Reason = named(Named) | inferred(Inferred)
pub Reason is Json { tag = :member("kind") }

// The artist's names that mean the tag, each with the clues that settled it if it's shared.
pub data Named { names: List<TypedName> }
pub data TypedName { name: Name, clues: List<TagId> = [] }

// `names` has any shared names that mean the tag, if the work would have it even without them.
pub data Inferred {
  rule: RuleId,
  present: List<TagId>,
  absent: List<TagId>,
  names: List<TypedName> = [],
}

pub Inferred is Json { omits_defaults = true }

// A tag that the work lacks, and that `rule` would have added but for the tags in `by`.
pub data Blocked { tag: TagId, rule: RuleId, by: List<TagId> }

pub fn explain(catalog: Catalog, submission: Submission) -> Explanation {
  spec resolved = resolve(catalog, in_order(submission.tags)).resolved
  spec named = named_tags(resolved)

  // Inference never lowers the artist's label. It raises it just as far as the work calls for.
  claim result.label.chosen == submission.label and result.label.value.rank >= submission.label.rank
  claim has_right_label(
    result.label,
    result.tags,
    outcomes_of(result.unresolved, resolved),
    named,
    catalog,
  )

  // Each of the artist's names gives the work a tag that it means, or is listed as unresolved. That
  // never happens to a name with a single meaning.
  claim every name in submission.tags {
    (any one in result.tags { is_named_by(one, name) })
      or (catalog.meanings(name).size != 1 and any one in result.unresolved { one.name == name })
  }

  claim every one in result.unresolved {
    submission.tags.has(one.name)
      and one.has_true_doubt()
      and one.candidates.map(candidate => candidate.tag) == catalog.meanings(one.name)
  }

  claim every one in result.tags {
    (if one.reason is :named(why) { not why.names.is_empty() })
      and every typed in names_in(one.reason) {
        submission.tags.has(typed.name) and catalog.meanings(typed.name).has(one.tag)
      }
  }

  // The work gets every tag that the running rules call for.
  claim obeys_running_rules(result.tags, catalog)

  // An inferred tag's reason is a running rule whose conditions are met.
  claim quotes_running_rules(result.tags, catalog)
  claim has_true_reasons(result.tags)

  // No reason is circular, whether it leads through rules or through a shared name's clues.
  claim any found: Map<TagId, Finding> { is_in_steps(result.tags, found) }

  claim are_blocked_rules(result.blocked, result.tags, catalog)
  claim is_audience(
    result.audience,
    catalog.viewers(),
    result.label.value,
    result.tags,
    outcomes_of(result.unresolved, resolved),
    named,
    catalog,
  )

  resolution = resolve(catalog, in_order(submission.tags))
  prove every name in submission.tags { in_order(submission.tags).has(name) }

  (tags, blocked) = expand(catalog, resolution)
  (label, audience) = judge(submission.label, tags, resolution, catalog)
  Explanation { tags, unresolved: resolution.unresolved, blocked, label, audience }
}

// A tag may have several good reasons. Sorting the names makes the one that's shown the same,
// whatever order they were typed in.
fn in_order(names: [Name]) -> List<Name> {
  claim every name: Name { result.has(name) == names.has(name) }

  var sorted = names.sorted()
  sorted.dedup()
  sorted
}

// Applies the running rules to the tags that the artist named.
fn expand(catalog: Catalog, resolution: Resolution) -> (List<ExplainedTag>, List<Blocked>) {
  proved require resolution.has_founded_clues(catalog)
  claim obeys_running_rules(result.0, catalog) and quotes_running_rules(result.0, catalog)
  claim has_true_reasons(result.0)
  claim any found: Map<TagId, Finding> { is_in_steps(result.0, found) }
  claim every name in resolution.resolved {
    any one in result.0 { is_named_by(one, name.name) }
  }

  claim every name in resolution.resolved { lists(result.0, name.tag) }
  claim every one in result.0 { credits_names(one, resolution.resolved) }
  claim are_blocked_rules(result.1, result.0, catalog)
  claim every tag: TagId {
    lists(result.0, tag) == catalog.leads_to(named_tags(resolution.resolved), tag)
  }

  // These are for `order_of_rules_never_matters`.
  spec named = resolution.resolved.map(one => one.tag)
  claim catalog.rulebook_for(named, :any_rule) returns _
  claim infer(catalog.rulebook_for(named, :any_rule), named) returns _
  claim every tag: TagId {
    lists(result.0, tag) == infer(catalog.rulebook_for(named, :any_rule), named).has(tag)
  }

  given = resolution.resolved.map(one => one.tag)
  book = catalog.rulebook_for(given, :any_rule)
  found = infer(book, given)
  proof inference_is_exact(catalog, book, given, given, found)
  prove every tag, _ in found { could_supply(book.rules, given, tag) }

  // A rule that isn't in the book needs a tag that nothing could supply, so it's obeyed too.
  prove is_closed(found, catalog)
  prove every tag, _ in resolution.certain { found.has(tag) } by {
    certain_tag_is_found(catalog, resolution, found, tag)
  }

  findings = clues_first(resolution.certain, found)
  proof clues_first_is_founded(catalog, resolution, found, findings)
  tags = with_reasons(catalog, findings, resolution.resolved)
  prove is_in_steps(tags, findings)  // These are the steps that show that no reason is circular.
  prove every tag: TagId { lists(tags, tag) == found.has(tag) }

  (tags, blocked_rules(book, found))
}

// A tag that could be a clue keeps the reason that it had before any shared name was settled, and
// comes before the rest. Otherwise a clue might be explained by the very name that it settled.
fn clues_first(certain: Map<TagId, Finding>, found: Map<TagId, Finding>) -> Map<TagId, Finding> {
  claim has_clues_first(result, certain, found)

  var findings = Map<TagId, Finding>()
  for tag, finding in found {
    invariant every done, _ in found { _rest.has(done) or findings.has(done) }
    invariant every done, one in findings { is_carried_over(done, one, certain, found) }

    findings[tag] = certain.get(tag) else Finding { ..finding, step: certain.size + finding.step }
  }

  findings
}

fn with_reasons(
  catalog: Catalog,
  found: Map<TagId, Finding>,
  resolved: [Resolved],
) -> List<ExplainedTag> {
  proved require catalog.supports(found, :any_rule) and names_support(resolved, found)
  claim every tag: TagId { lists(result, tag) == found.has(tag) }
  claim has_true_reasons(result) and quotes_running_rules(result, catalog)
  claim every one in result { credits_names(one, resolved) }
  claim is_in_steps(result, found)

  var tags = List<ExplainedTag>()
  for tag, finding in found {
    invariant every one in tags { found.has(one.tag) and is_true_of(one.reason, found) }
    invariant is_in_steps(tags, found)
    invariant every one in tags { credits_names(one, resolved) }
    invariant every done, _ in found { _rest.has(done) or lists(tags, done) }

    tags.push(ExplainedTag { tag, reason: reason_for(tag, finding, catalog, resolved) })
  }

  tags.sort_by(one => one.tag[..])
  tags
}

fn reason_for(tag: TagId, finding: Finding, catalog: Catalog, resolved: [Resolved]) -> Reason {
  names = resolved
    .filter(one => one.tag == tag)
    .map(one => TypedName { name: one.name, clues: one.clues })

  id = finding.rule else return :named(Named { names })
  rule = catalog.rules.get(id) else panic("a tag is found only by a saved rule")
  :inferred(Inferred { rule: id, present: rule.when, absent: rule.unless, names })
}

fn judge(
  chosen: Label,
  tags: [ExplainedTag],
  resolution: Resolution,
  catalog: Catalog,
) -> (Decision, List<Verdict>) {
  spec names = outcomes_of(resolution.unresolved, resolution.resolved)
  spec named = named_tags(resolution.resolved)
  proved require every tag: TagId { lists(tags, tag) == catalog.leads_to(named, tag) }
  proved require every name in resolution.unresolved { name.has_true_doubt() }
  proved require every name in resolution.resolved {
    name.meanings.has(name.tag) and lists(tags, name.tag)
  }

  claim result.0.chosen == chosen and has_right_label(result.0, tags, names, named, catalog)
  claim is_audience(result.1, catalog.viewers(), result.0.value, tags, names, named, catalog)

  work = WorkTags {
    named: resolution.resolved.map(one => one.tag),
    tags: Set.of(tags.map(one => one.tag)),
  }

  viewers = catalog.viewers()
  effects = effects_of(resolution, work, catalog, viewers)
  label = labels.decide(chosen, minimums_for(tags, effects, catalog))
  audience = List.filled_by(viewers.size, at => {
    viewers[at].judge(label.value, work.tags, names_that_hide(effects, at))
  })

  (label, audience)
}

fn minimums_for(tags: [ExplainedTag], effects: [Effect], catalog: Catalog) -> List<Minimum> {
  tags.map(one => Minimum { label: catalog.tag(one.tag).label, source: :tag(one.tag) })
    + effects.map(one => Minimum { label: one.label, source: Source.citing(one.name) })
}

fn names_that_hide(effects: [Effect], viewer_at: Size) -> List<Citation> {
  claim every name: Citation {
    result.has(name) == any one in effects { one.name == name and one.hides[viewer_at] }
  }

  effects.filter(one => one.hides[viewer_at]).map(one => one.name)
}

fn blocked_rules(book: Rulebook, found: Map<TagId, Finding>) -> List<Blocked> {
  claim every one in result {
    book.rules.get(one.rule) is some(rule)
      and one.tag == rule.then
      and not found.has(rule.then)
      and (every tag in rule.when { found.has(tag) })
      and every tag: TagId { one.by.has(tag) == (rule.unless.has(tag) and found.has(tag)) }
  }

  claim every id, rule in book.rules {
    if not found.has(rule.then) and every tag in rule.when { found.has(tag) } {
      any one in result { one.rule == id }
    }
  }

  blocked = book.rules.filter_map((id, rule) => {
    if found.has(rule.then) or not rule.when.all(tag => found.has(tag)) { return none }
    Blocked { tag: rule.then, rule: id, by: rule.unless.filter(tag => found.has(tag)) }
  })

  blocked.sorted_by(one => one.rule[..])
}
