// Applies a rulebook to a work's tags.
part proofs/order

import ./rulebook { Rulebook, is_staged, is_staged_rule, stage_number }
import ./tag_rules { Rule, RuleId }
import ./tags { TagId }

// How a tag was found: at which step, and by which rule, if it wasn't one of those given.
pub data Finding { step: Size, rule: RuleId? }

pub spec fn is_earlier(first: TagId, second: TagId, found: Map<TagId, Finding>) -> Bool {
  found.get(first) is some(earlier)
    and found.get(second) is some(later)
    and earlier.step < later.step
}

// `found` has the given tags and all that the rules call for, and each of its tags has a true
// reason.
pub spec fn is_right(rules: Map<RuleId, Rule>, given: [TagId], found: Map<TagId, Finding>) -> Bool {
  (every tag in given { found.has(tag) })
    and (every _, rule in rules { is_obeyed(rule, found) })
    and every tag, finding in found { is_justified(rules, given, found, tag, finding) }
}

pub spec fn is_obeyed(rule: Rule, found: Map<TagId, Finding>) -> Bool {
  found.has(rule.then)
    or (any tag in rule.when { not found.has(tag) })
    or any tag in rule.unless { found.has(tag) }
}

// What a rule needs has to have been found at an earlier step, so reasoning never goes in a circle.
pub spec fn is_justified(
  rules: Map<RuleId, Rule>,
  given: [TagId],
  found: Map<TagId, Finding>,
  tag: TagId,
  finding: Finding,
) -> Bool {
  id = finding.rule else return given.has(tag)
  rule = rules.get(id) else return false
  rule.then == tag
    and (every needed in rule.when {
      found.get(needed) is some(other) and other.step < finding.step
    })
    and every excluded in rule.unless { not found.has(excluded) }
}

// Inference could find the tag, if no `unless` stopped any of these rules.
pub spec fn could_supply(rules: Map<RuleId, Rule>, given: [TagId], tag: TagId) -> Bool {
  given.has(tag) or any _, rule in rules { rule.then == tag }
}

// Returns the given tags and all that follow from them, in the order that they were found.
pub fn infer(book: Rulebook, given: [TagId]) -> Map<TagId, Finding> {
  claim is_right(book.rules, given, result)
  claim every tag in given { result.get(tag) is some(finding) and finding.rule is none }
  claim every _, finding in result { finding.step < result.size }

  var found = Map<TagId, Finding>()
  for at, tag in given {
    invariant every earlier in given[..at] { found.has(earlier) }
    invariant every known, finding in found {
      finding.rule is none and given.has(known) and finding.step < found.size
    }

    if not found.has(tag) { found[tag] = Finding { step: found.size, rule: none } }
  }

  for stage in 0..book.stages.size {
    // No later stage can add a tag that an earlier one tested, so what's settled stays settled.
    invariant is_settled_before(stage, book, given, found)

    while apply_once(book, stage, proof_only(given), edit found) {}
  }

  found
}

// Tries each of a stage's rules, and returns whether any added a tag.
fn apply_once(
  book: Rulebook,
  stage: Size,
  given: ProofOnly<[TagId]>,
  edit found: Map<TagId, Finding>,
) -> Bool {
  proved require stage < book.stages.size and is_settled_before(stage, book, given, found)
  claim is_settled_before(stage, book, given, found)
  claim result or is_settled_before(stage + 1, book, given, found)

  var has_added = false
  for at, id in book.stages[stage] {
    invariant is_settled_before(stage, book, given, found)
    invariant has_added
      or every tried in book.stages[stage][..at] { is_obeyed(book.rules[tried], found) }

    rule = book.rules[id]
    if not found.has(rule.then) and applies(rule, found) {
      found[rule.then] = Finding { step: found.size, rule: id }
      has_added = true
    }
  }

  has_added
}

fn applies(rule: Rule, found: Map<TagId, Finding>) -> Bool {
  rule.when.all(tag => found.has(tag)) and not rule.unless.any(tag => found.has(tag))
}

// What holds while `stage` runs. The rules of earlier stages are obeyed, and no later one has run.
spec fn is_settled_before(
  stage: Int,
  book: Rulebook,
  given: [TagId],
  found: Map<TagId, Finding>,
) -> Bool {
  (every tag in given { found.get(tag) is some(finding) and finding.rule is none })
    and (every _, rule in book.rules {
      if stage_number(book.stage_of, rule.then) < stage { is_obeyed(rule, found) }
    })
    and every tag, finding in found {
      is_justified(book.rules, given, found, tag, finding)
        and finding.step < found.size
        and (finding.rule is none or stage_number(book.stage_of, tag) <= stage)
    }
}
