// Rules for tests, written by hand or generated.
import ./tag_rules { Rule, RuleId }
import ./tags { TagId }

// Reads a rule such as "cat !dog > pet", where ! marks a tag that has to be absent.
pub fn rule(text: Str) -> Rule {
  (conditions, then) = text.cut_text(" > ")
  words = conditions.words().list()
  Rule {
    when: words.filter(word => not word.starts_with("!")).map(word => TagId(word)),
    unless: words.filter_map(word => word.strip_prefix("!")).map(word => TagId(word)),
    then: then else panic("a rule has a >"),
  }
}

// Gives the rules the ids r0, r1 and so on.
pub fn numbered(rules: [Rule]) -> Map<RuleId, Rule> {
  var by_id = Map<RuleId, Rule>()
  for at, one in rules { by_id["r{at}"] = one }
  by_id
}

// There are few tags, so that generated rules often meet.
pub type Letter = a | b | c | d | e | f

pub data Sketch { first: Letter, is_absent: Bool, second: Letter?, unless: Letter?, then: Letter }

pub fn Sketch.to_rule(self) -> Rule {
  var text = if @is_absent { "!{@first.name}" } else { "{@first.name}" }
  if @second is some(letter) { text.add(" {letter.name}") }
  if @unless is some(letter) { text.add(" !{letter.name}") }
  rule("{text} > {@then.name}")
}

// A slow model, from the spec's words. It follows every dependency, and remembers whether the way
// there passed an absence.
pub fn has_tag_that_needs_own_absence(rules: [Rule]) -> Bool {
  var depends = Set<(Text, Text, Bool)>()
  for one in rules {
    for tag in one.when { depends.add((one.then, tag, false)) }
    for tag in one.unless { depends.add((one.then, tag, true)) }
  }

  loop {
    known = depends.keys()
    for (tag, middle, first_is_absence) in known {
      for (start, end, second_is_absence) in known {
        if start == middle {
          depends.add((tag, end, first_is_absence or second_is_absence))
        }
      }
    }

    if depends.size == known.size {
      return known.any(((tag, of, absence)) => tag == of and absence)
    }
  }
}
