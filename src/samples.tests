// Rules for tests, written by hand or generated.
import ./catalog { Catalog }
import ./tag_rules { Rule, RuleId }
import ./tags { Tag, TagId }

// Reads a rule such as "cat !dog > pet", where ! marks a tag that has to be absent.
pub fn rule(text: Str) -> Rule {
  (conditions, then) = text.cut_text(" > ")
  words = conditions.words().list()
  Rule {
    when: words.filter(word => not word.starts_with("!")).map(word => TagId(word)),
    unless: words.filter_map(word => word.strip_prefix("!")).map(word => TagId(word)),
    then: then else panic("a rule has a >"),
  }
}

// Gives the rules the ids r0, r1 and so on.
pub fn numbered(rules: [Rule]) -> Map<RuleId, Rule> {
  var by_id = Map<RuleId, Rule>()
  for at, one in rules { by_id["r{at}"] = one }
  by_id
}

// There are few tags, so that generated rules often meet.
pub type Letter = a | b | c | d | e | f

pub data Sketch {
  first: Letter,
  is_absent: Bool,
  second: Letter?,
  unless: Letter?,
  then: Letter,
  paused_if_all: [Bool; 3],  // So most rules are running.
}

pub fn Sketch.to_rule(self) -> Rule {
  var text = if @is_absent { "!{@first.name}" } else { "{@first.name}" }
  if @second is some(letter) { text.add(" {letter.name}") }
  if @unless is some(letter) { text.add(" !{letter.name}") }
  Rule { ..rule("{text} > {@then.name}"), paused: not @paused_if_all.has(false) }
}

// A slow model, from the spec's words. It follows every dependency, and remembers whether the way
// there passed an absence. Paused rules count too.
pub fn has_tag_that_needs_own_absence(rules: [Rule]) -> Bool {
  var depends = Set<(Text, Text, Bool)>()
  for one in rules {
    for tag in one.when { depends.add((one.then, tag, false)) }
    for tag in one.unless { depends.add((one.then, tag, true)) }
  }

  loop {
    known = depends.keys()
    for (tag, middle, first_is_absence) in known {
      for (start, end, second_is_absence) in known {
        if start == middle {
          depends.add((tag, end, first_is_absence or second_is_absence))
        }
      }
    }

    if depends.size == known.size {
      return known.any(((tag, of, absence)) => tag == of and absence)
    }
  }
}

// Keeps each rule unless it would make a tag depend on its own absence, as the service does.
pub fn allowed_rules(sketches: [Sketch]) -> List<Rule> {
  var rules = List<Rule>()
  for sketch in sketches {
    rules.push(sketch.to_rule())
    if has_tag_that_needs_own_absence(rules) { _ = rules.pop() }
  }

  rules
}

// A slow model that has no stages. It guesses every set of tags, judges absence by the guess, and
// keeps the guesses that the rules then reproduce. There has to be just one.
pub fn model_tags(rules: [Rule], given: [Letter]) -> List<Text> {
  running = rules.filter(one => not one.paused)
  var answers = List<List<Text>>()
  for bits in 0..(1 << Letter.all.size) {
    guess =
      Letter.all.filter(letter => ((bits >> Int(letter)) & 1) == 1).map(letter => "{letter.name}")
    var derived = Set.of(given.map(letter => "{letter.name}"))
    for _ in Letter.all {
      for one in running {
        if one.when.all(tag => derived.has(tag)) and one.unless.all(tag => not guess.has(tag)) {
          derived.add(one.then)
        }
      }
    }

    if derived.keys().sorted() == guess { answers.push(guess) }
  }

  expect answers.size == 1
  answers[0]
}

// A catalog that has these rules, and a tag for each letter.
pub fn catalog_of(rules: [Rule]) -> Catalog {
  var catalog = Catalog()
  for letter in Letter.all { catalog.put_tag(letter.name, Tag {}) }
  for id, one in numbered(rules) { catalog.put_rule(id, one) }
  catalog
}
