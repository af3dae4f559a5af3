// Applies a rulebook to a work's tags.
part proofs/order

import ./rulebook { Rulebook, is_staged, is_staged_rule, stage_number }
import ./tag_rules { Rule, RuleId }
import ./tags { TagId }

// How a tag was found: at which step, and by which rule, if it wasn't one of those given.
pub data Finding { step: Size, rule: RuleId? }

pub spec fn is_earlier(first: TagId, second: TagId, found: Map<TagId, Finding>) -> Bool {
  found.get(first) is some(earlier)
    and found.get(second) is some(later)
    and earlier.step < later.step
}

// `found` has the given tags and all that the rules call for, and each of its tags has a true
// reason.
pub spec fn is_right(rules: Map<RuleId, Rule>, given: [TagId], found: Map<TagId, Finding>) -> Bool {
  (every tag in given { found.has(tag) })
    and (every _, rule in rules { is_obeyed(rule, found) })
    and every tag, finding in found { is_justified(rules, given, found, tag, finding) }
}

pub spec fn is_obeyed(rule: Rule, found: Map<TagId, Finding>) -> Bool {
  found.has(rule.then)
    or (any tag in rule.when { not found.has(tag) })
    or any tag in rule.unless { found.has(tag) }
}

// What a rule needs has to have been found at an earlier step, so reasoning never goes in a circle.
pub spec fn is_justified(
  rules: Map<RuleId, Rule>,
  given: [TagId],
  found: Map<TagId, Finding>,
  tag: TagId,
  finding: Finding,
) -> Bool {
  id = finding.rule else return given.has(tag)
  rule = rules.get(id) else return false
  rule.then == tag
    and (every needed in rule.when {
      found.get(needed) is some(other) and other.step < finding.step
    })
    and every excluded in rule.unless { not found.has(excluded) }
}

// Inference could find the tag, if no `unless` stopped any of these rules.
pub spec fn could_supply(rules: Map<RuleId, Rule>, given: [TagId], tag: TagId) -> Bool {
  given.has(tag) or any _, rule in rules { rule.then == tag }
}

// Returns the given tags and all that follow from them, in the order that they were found.
pub fn infer(book: Rulebook, given: [TagId]) -> Map<TagId, Finding> {
  claim is_right(book.rules, given, result)
  claim every tag in given { result.get(tag) is some(finding) and finding.rule is none }
  claim every _, finding in result { finding.step < result.size }

  var found = Map<TagId, Finding>()
  for at, tag in given {
    invariant every earlier in given[..at] { found.has(earlier) }
    invariant every known, finding in found {
      finding.rule is none and given.has(known) and finding.step < found.size
    }

    if not found.has(tag) { found[tag] = Finding { step: found.size, rule: none } }
  }

  for stage in 0..book.stages.size {
    // No later stage can add a tag that an earlier one tested, so what's settled stays settled.
    invariant is_settled_before(stage, book, given, found)

    run_stage(book, stage, proof_only(given), edit found)
  }

  found
}

// Adds all that a stage's rules call for. A rule that lacks a tag is set aside until that tag is
// found, so it's tried again at most once for each tag that it needs.
fn run_stage(
  book: Rulebook,
  stage: Size,
  given: ProofOnly<[TagId]>,
  edit found: Map<TagId, Finding>,
) {
  proved require stage < book.stages.size and is_settled_before(stage, book, given, found)
  claim is_settled_before(stage + 1, book, given, found)

  var untried = Deque.of(book.stages[stage]), waiting_for = Map<TagId, List<RuleId>>()
  while untried.pop_front() is some(id) {
    invariant is_settled_before(stage, book, given, found)
    invariant every next in untried.items() { book.stages[stage].has(next) }
    invariant every _, ids in waiting_for {
      every later in ids { book.stages[stage].has(later) }
    }

    invariant every one in book.stages[stage] {
      untried.items().has(one) or needs_no_try(one, book.rules[one], waiting_for, found)
    }

    rule = book.rules[id]
    if found.has(rule.then) or rule.unless.any(tag => found.has(tag)) { continue }
    if rule.when.first_where(tag => not found.has(tag)) is some(missing) {
      waiting_for.get_or_insert(missing, []).push(id)
      continue
    }

    found[rule.then] = Finding { step: found.size, rule: id }
    woken = waiting_for.get(rule.then) else continue
    spec earlier = untried.items()
    for at, next in woken {
      invariant untried.items() == earlier + woken[..at]

      untried.push_back(next)
    }

    prove every next in earlier { untried.items().has(next) }
    prove every next in woken { untried.items().has(next) }
  }
}

// The rule can never add anything, or it's waiting for a tag that it needs.
spec fn needs_no_try(
  id: RuleId,
  rule: Rule,
  waiting_for: Map<TagId, List<RuleId>>,
  found: Map<TagId, Finding>,
) -> Bool {
  found.has(rule.then) or (any tag in rule.unless { found.has(tag) }) or any tag in rule.when {
    not found.has(tag) and waiting_for.get(tag) is some(ids) and ids.has(id)
  }
}

// What holds while `stage` runs. The rules of earlier stages are obeyed, and no later one has run.
spec fn is_settled_before(
  stage: Int,
  book: Rulebook,
  given: [TagId],
  found: Map<TagId, Finding>,
) -> Bool {
  (every tag in given { found.get(tag) is some(finding) and finding.rule is none })
    and (every _, rule in book.rules {
      if stage_number(book.stage_of, rule.then) < stage { is_obeyed(rule, found) }
    })
    and every tag, finding in found {
      is_justified(book.rules, given, found, tag, finding)
        and finding.step < found.size
        and (finding.rule is none or stage_number(book.stage_of, tag) <= stage)
    }
}
