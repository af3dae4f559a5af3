import ./samples { Letter, Sketch, allowed_rules, model_tags, numbered, rule }

fn tags_from(rules: [Rule], given: [TagId]) -> Text {
  infer(Rulebook.of(numbered(rules)), given).keys().sorted().join(" ")
}

test "absence is judged only after all that could supply the tag" {
  rules = [rule("!fanart > original"), rule("series > fanart"), rule("hero > series")]
  expect tags_from(rules, ["hero"]) == "fanart hero series"
  expect tags_from(rules, []) == "original"
}

test "tags that imply each other need one of them to start from" {
  rules = [rule("c > a"), rule("b > c"), rule("a > b")]
  expect tags_from(rules, ["a", "a"]) == "a b c"
  expect tags_from(rules, ["x"]) == "x"
}

test "a rule never takes away a tag that was given" {
  expect tags_from([rule("!fanart > original")], ["original", "fanart"]) == "fanart original"
}

test "the tags are the model's, in either order" (sketches: List<Sketch>, letters: List<Letter>) {
  rules = allowed_rules(sketches)
  given = letters.map(letter => TagId(letter.name))
  expected = model_tags(rules, letters).join(" ")
  expect tags_from(rules, given) == expected
  expect tags_from(rules.reversed(), given.reversed()) == expected
}
