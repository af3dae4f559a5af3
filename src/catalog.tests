import json
import ./refusals { Refusal }
import ./samples { Letter, Sketch, catalog_of, has_tag_that_needs_own_absence, rule }

test "tags may share an alias, however it's spelled" {
  var catalog = Catalog()
  catalog.put_tag("rem_rezero", Tag { aliases: ["レム", "ﾚﾑ", "れむ"] })
  catalog.put_tag("rem_deathnote", Tag { aliases: ["ﾚﾑ"] })
  expect catalog.meanings("レム") == ["rem_deathnote", "rem_rezero"]
  expect catalog.meanings("れむ") == ["rem_rezero"]
  expect catalog.meanings("REM_ReZero") == ["rem_rezero"]

  catalog.put_tag("rem_rezero", Tag {})
  expect catalog.meanings("レム") == ["rem_deathnote"]
}

test "an id means only its own tag, whichever came first" {
  var catalog = Catalog()
  catalog.put_tag("cat", Tag { aliases: ["Cat", "Neko"] })
  expect catalog.put_tag("dog", Tag { aliases: ["ＣＡＴ"] }) fails Refusal {
    error: :alias_is_an_id,
    ..,
  }

  expect catalog.put_tag("neko", Tag {}) fails Refusal { error: :alias_is_an_id, .. }
  expect catalog.tags.size() == 1
}

test "an id means only its own tag, even if an older build saved an alias that now matches it" {
  var catalog = Catalog()
  catalog.put_tag("blood", Tag {})
  catalog.tags.put("ketchup", Tag { aliases: ["blood\u{2800}"] })
  expect catalog.meanings(each("blood", "Blood\u{2800}")) == ["blood"]
}

test "aliases that differ only in their dashes are a shared name, or give way to an id" {
  var catalog = Catalog()
  catalog.put_tag("adult", Tag { aliases: ["R\u{2212}18"] })
  catalog.put_tag("parody", Tag { aliases: ["R\u{2010}18"] })
  expect catalog.meanings("R-18") == ["adult", "parody"]

  catalog.tags.put("r-18", Tag {})  // An older build allowed this.
  expect catalog.meanings(each("R-18", "R\u{2212}18")) == ["r-18"]
}

test "an alias that's ignored doesn't stop edits to the tag whose id it matches" {
  var catalog = Catalog()
  catalog.put_tag("r-18", Tag {})
  catalog.tags.put("parody", Tag { aliases: ["R\u{2212}18"] })

  catalog.put_tag("r-18", Tag { label: :r15 })
  catalog = catalog.after(json.decode<Change>(`{"tags":{"r-18":{"label":"r18"}}}`))
  expect catalog.tag("r-18").label == :r18

  another = json.decode<Change>(`{"tags":{"r-18":{},"other":{"aliases":["R\u201018"]}}}`)
  expect catalog.after(another) fails Refusal { error: :alias_is_an_id, .. }
}

test "a name has at most 50 meanings" {
  var catalog = Catalog()
  sakura = Tag { aliases: ["さくら"] }
  for i in 0..50 { catalog.put_tag("sakura_{i}", sakura) }
  catalog.put_tag("sakura_0", sakura)
  expect catalog.put_tag("sakura_50", sakura) fails Refusal { error: :limit_reached, .. }
}

test "a rule needs its tags, and keeps them from being removed" {
  var catalog = catalog_of([rule("a a !b > c")])
  expect catalog.put_rule("new", rule(each("x > a", "!x > a", "a > x"))) fails Refusal {
    error: :unknown_tag,
    ..,
  }

  used: TagId = each("a", "b", "c")
  expect catalog.remove_tag(used) fails Refusal { error: :tag_in_use, .. }
  catalog.remove_rule("r0")
  catalog.remove_tag(used)
  expect not catalog.tags.has(used)
}

test "a rule isn't refused because of the one that it replaces" {
  var catalog = catalog_of([rule("!a > b")])
  expect catalog.put_rule("r1", rule("!b > a")) fails Refusal { error: :depends_on_own_absence, .. }
  catalog.put_rule("r0", rule("!b > a"))
}

type RuleEdit = put(Letter, Sketch) | remove(Letter) | set_paused(Letter, Bool)

test "after any edits, a rule is refused just when the model says so" (edits: List<RuleEdit>) {
  var catalog = catalog_of([]), saved = Map<RuleId, Rule>()
  for one in edits {
    match one {
      :remove(id) => {
        catalog.remove_rule(id.name)
        saved.swap_remove(id.name)
      }
      :set_paused(id, paused) => {
        if saved.get(id.name) is some(was) { saved[id.name] = Rule { ..was, paused } }
        expect catalog.set_paused(id.name, paused) == saved.get(id.name)
      }
      :put(id, sketch) => {
        var wanted = copy saved
        wanted[id.name] = sketch.to_rule()
        if has_tag_that_needs_own_absence(wanted.values()) {
          expect catalog.put_rule(id.name, sketch.to_rule()) fails Refusal {
            error: :depends_on_own_absence,
            ..,
          }
        } else {
          catalog.put_rule(id.name, sketch.to_rule())
          saved = wanted
        }
      }
    }

    expect Map.of_pairs(catalog.rules.all().to_list()) == saved
  }
}

test "a series has to exist, and stays while another tag names it" {
  var catalog = catalog_of([])
  expect catalog.put_tag("a", Tag { series: ["x"] }) fails Refusal { error: :unknown_tag, .. }
  catalog.put_tag("a", Tag { series: ["a", "b"] })
  expect catalog.remove_tag("b") fails Refusal { error: :tag_in_use, .. }
  catalog.remove_tag("a")
  catalog.remove_tag("b")
}

test "a full catalog takes no more tags, though its own can be replaced" {
  set_time_limit(120s)
  var catalog = Catalog()
  for i in 0..200_000 { catalog.put_tag("t{i}", Tag {}) }
  catalog.put_tag("t0", Tag { label: :r15 })
  expect catalog.put_tag("more", Tag {}) fails Refusal { error: :limit_reached, .. }
}

test "the version counts each accepted edit, even one that alters nothing" {
  var catalog = Catalog()
  expect catalog.version == 0
  for _ in 0..2 {
    catalog.put_tag("a", Tag {})
    catalog.put_rule("same", rule("a > a"))
    catalog.put_viewer("teen", Filter { up_to: :r15 })
  }

  expect catalog.remove_tag("a") fails Refusal { .. }
  expect catalog.put_rule("loop", rule("!a > a")) fails Refusal { .. }
  expect catalog.remove_viewer("r15") fails Refusal { .. }
  expect catalog.version == 6

  catalog.remove_viewer("teen")
  catalog.remove_rule("same")
  catalog.remove_tag("a")
  expect catalog.version == 9
}

test "a paused rule needs its tags, keeps them from being removed, and counts toward a cycle" {
  var catalog = catalog_of([Rule { ..rule("a !b > c"), paused: true }])
  expect catalog.remove_tag(each("a", "b", "c")) fails Refusal { error: :tag_in_use, .. }

  draft = Rule { ..rule("x > a"), paused: true }
  expect catalog.put_rule("new", draft) fails Refusal { error: :unknown_tag, .. }

  back = Rule { ..rule("c > b"), paused: each(false, true) }
  expect catalog.put_rule("new", back) fails Refusal { error: :depends_on_own_absence, .. }
}

test "paused rules count toward the 20,000" {
  set_time_limit(120s)
  var catalog = catalog_of(List.filled(20_000, Rule { ..rule("a > b"), paused: true }))
  expect catalog.put_rule("more", rule("a > b")) fails Refusal { error: :limit_reached, .. }
  catalog.remove_rule("r0")
  catalog.put_rule("more", rule("a > b"))
}
