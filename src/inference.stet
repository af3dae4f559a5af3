// Applies a rulebook to a work's tags.
import ./rulebook { Rulebook }
import ./tag_rules { Rule, RuleId }
import ./tags { TagId }

// How a tag was found: at which step, and by which rule, if it wasn't one of those given.
pub data Finding { step: Size, rule: RuleId? }

// Returns the given tags and all that follow from them, in the order that they were found.
pub fn infer(book: Rulebook, given: [TagId]) -> Map<TagId, Finding> {
  var found = Map<TagId, Finding>()
  for tag in given {
    if not found.has(tag) { found[tag] = Finding { step: found.size, rule: none } }
  }

  for stage in book.stages {
    while apply_once(book, stage, edit found) {}
  }

  found
}

// Tries each of a stage's rules, and returns whether any added a tag.
fn apply_once(book: Rulebook, stage: [RuleId], edit found: Map<TagId, Finding>) -> Bool {
  var has_added = false
  for id in stage {
    rule = book.rules[id]
    if not found.has(rule.then) and applies(rule, found) {
      found[rule.then] = Finding { step: found.size, rule: id }
      has_added = true
    }
  }

  has_added
}

fn applies(rule: Rule, found: Map<TagId, Finding>) -> Bool {
  rule.when.all(tag => found.has(tag)) and not rule.unless.any(tag => found.has(tag))
}
