import ./samples { Letter, Sketch, allowed_rules, catalog_of, model_tags, rule }
import ./tags { Tag }

test "each tag has its reason, and so has one that was blocked" {
  var catalog = catalog_of([rule("a !d > b"), rule("b !a > c"), rule("f !a > e")])
  catalog.put_tag("a", Tag { aliases: ["エー"] })
  expect explain(catalog, Submission { tags: ["ｴｰ", "謎", "A", "A"] }) == Explanation {
    tags: [
      ExplainedTag {
        tag: "a",
        reason: :named(Named { names: [TypedName { name: "A" }, TypedName { name: "ｴｰ" }] }),
      },
      ExplainedTag {
        tag: "b",
        reason: :inferred(Inferred { rule: "r0", present: ["a"], absent: ["d"] }),
      },
    ],
    unresolved: [Unresolved { name: "謎", reason: :unknown, candidates: [] }],
    blocked: [Blocked { tag: "c", rule: "r1", by: ["a"] }],
  }
}

fn submit(letters: [Letter]) -> Submission {
  Submission { tags: letters.map(letter => Name(letter.name)) }
}

type Letters = List<Letter> where it.size <= 100

test "the catalog finds every rule that matters, in any order" (
  sketches: List<Sketch>,
  letters: Letters,
) {
  rules = allowed_rules(sketches)
  catalog = catalog_of(rules)
  explained = explain(catalog, submit(letters))
  expect explained.tags.map(one => "{one.tag}") == model_tags(rules, letters)
  expect explain(catalog, submit(letters.reversed())) == explained

  reordered = explain(catalog_of(rules.reversed()), submit(letters))
  expect reordered.tags.map(one => one.tag) == explained.tags.map(one => one.tag)
}
