import ./samples { Sketch, has_tag_that_needs_own_absence, numbered, rule }

fn book(rules: [Str]) -> Rulebook { Rulebook.of(numbered(rules.map(text => rule(text)))) }

test "tags may depend on each other's presence, and on another's absence" {
  expect book([]).stages.is_empty()
  expect book(["a > a"]).rules.size == 1
  expect book(["a > b", "b > a", "a !c > b", "!a > d"]).rules.size == 4
}

test "a tag can't depend on its own absence, directly or through others" {
  expect book(["!a > a"]) fails Cycle { .. }
  expect book(["!a > b", "!b > a"]) fails Cycle { .. }
  expect book(["b > c", "x !a > b", "c y > a"]) fails Cycle {
    chain: [
      Dependency { tag: "b", depends_on: :absence, of: "a", rule: "r1" },
      Dependency { tag: "a", depends_on: :presence, of: "c", rule: "r2" },
      Dependency { tag: "c", depends_on: :presence, of: "b", rule: "r0" },
    ],
  }
}

test "rules are refused just when the model says so, with a chain that's real" (
  sketches: List<Sketch>,
) {
  rules = sketches.map(sketch => sketch.to_rule())
  by_id = numbered(rules)
  _ = Rulebook.of(by_id) catch cycle {
    expect has_tag_that_needs_own_absence(rules)
    expect cycle.chain[0].depends_on is :absence
    for at, link in cycle.chain {
      used = by_id[link.rule]
      expect used.then == link.tag
      expect (if link.depends_on is :absence { used.unless } else { used.when }).has(link.of)
      expect link.of == cycle.chain[(at + 1) % cycle.chain.size].tag
    }

    return
  }

  expect not has_tag_that_needs_own_absence(rules)
}
