import ./refusals { Refusal }

test "tags may share an alias, however it's spelled" {
  var catalog = Catalog()
  catalog.put_tag("rem_rezero", Tag { aliases: ["レム", "ﾚﾑ", "れむ"] })
  catalog.put_tag("rem_deathnote", Tag { aliases: ["ﾚﾑ"] })
  expect catalog.meanings("レム") == ["rem_deathnote", "rem_rezero"]
  expect catalog.meanings("れむ") == ["rem_rezero"]
  expect catalog.meanings("REM_ReZero") == ["rem_rezero"]

  catalog.put_tag("rem_rezero", Tag {})
  expect catalog.meanings("レム") == ["rem_deathnote"]
}

test "an id means only its own tag, whichever came first" {
  var catalog = Catalog()
  catalog.put_tag("cat", Tag { aliases: ["Cat", "Neko"] })
  expect catalog.put_tag("dog", Tag { aliases: ["ＣＡＴ"] }) fails Refusal {
    error: :alias_is_an_id,
    ..,
  }

  expect catalog.put_tag("neko", Tag {}) fails Refusal { error: :alias_is_an_id, .. }
  expect catalog.tags.size() == 1
}

test "a name has at most 50 meanings" {
  var catalog = Catalog()
  sakura = Tag { aliases: ["さくら"] }
  for i in 0..50 { catalog.put_tag("sakura_{i}", sakura) }
  catalog.put_tag("sakura_0", sakura)
  expect catalog.put_tag("sakura_50", sakura) fails Refusal { error: :limit_reached, .. }
}
