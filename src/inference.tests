import random
import tasks
import ./samples { Letter, Sketch, allowed_rules, model_tags, numbered, rule }

fn tags_from(rules: [Rule], given: [TagId]) -> Text {
  infer(Rulebook.of(numbered(rules)), given).keys().sorted().join(" ")
}

test "absence is judged only after all that could supply the tag" {
  rules = [rule("!fanart > original"), rule("series > fanart"), rule("hero > series")]
  expect tags_from(rules, ["hero"]) == "fanart hero series"
  expect tags_from(rules, []) == "original"
}

test "tags that imply each other need one of them to start from" {
  rules = [rule("c > a"), rule("b > c"), rule("a > b")]
  expect tags_from(rules, ["a", "a"]) == "a b c"
  expect tags_from(rules, ["x"]) == "x"
}

test "a rule never takes away a tag that was given" {
  expect tags_from([rule("!fanart > original")], ["original", "fanart"]) == "fanart original"
}

test "the tags are the model's, in either order" (sketches: List<Sketch>, letters: List<Letter>) {
  // The catalog picks only running rules for `infer`.
  rules = allowed_rules(sketches).map(one => Rule { ..one, paused: false })
  given = letters.map(letter => TagId(letter.name))
  expected = model_tags(rules, letters).join(" ")
  expect tags_from(rules, given) == expected
  expect tags_from(rules.reversed(), given.reversed()) == expected
}

type Width = Int where 1 <= it <= 10

// Each tag needs the `width` before it. Each `loop_size` of them also lead back to their first, and
// so share a stage. A test counts CPU time in steps, so the limit is the same on any machine.
test "the work grows only with the rules, however they're ordered or grouped" (
  seed: u64,
  width: Width,
) {
  set_time_limit(120s)
  (count, loop_size) = (1_000, each(1, 30, 1_000))
  var rules = List<Rule>(), rng = random.new(seed)
  for i in 0..count {
    rules.push(Rule {
      when: List.filled_by(width, back => TagId("t{max(i - back, 0)}")),
      then: "t{i + 1}",
    })

    if (i + 1) % loop_size == 0 { rules.push(rule("t{i + 1} > t{i + 1 - loop_size}")) }
  }

  rng.shuffle(edit rules)
  book = Rulebook.of(numbered(rules))
  limits = tasks.Limits { cpu: :total(50ms) }
  expect tasks.isolated(limits: limits, () => infer(book, ["t0"]).size) == count + 1
}
