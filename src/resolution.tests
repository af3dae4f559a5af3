import ./samples { rule }
import ./tags { Tag }

// Two series each have a レム. Re:Zero has a ラム too, as does Urusei Yatsura.
fn characters() -> Catalog {
  var catalog = Catalog()
  for id in ["rezero", "deathnote", "urusei", "emilia", "maid"] { catalog.put_tag(id, Tag {}) }
  catalog.put_tag("rem_rezero", Tag { aliases: ["レム"], series: ["rezero"] })
  catalog.put_tag("rem_deathnote", Tag { aliases: ["レム"], series: ["deathnote"] })
  catalog.put_tag("ram", Tag { aliases: ["ラム"], series: ["rezero"] })
  catalog.put_tag("lum", Tag { aliases: ["ラム", "Lum-chan"], series: ["urusei"] })
  catalog.put_rule("emilia", rule("emilia > rezero"))
  catalog.put_rule("rem", rule("rem_rezero > rezero"))
  catalog.put_rule("maid", rule("maid !rem_rezero > rezero"))
  catalog
}

// Returns the tag that `name` means beside the other names, or why it has none.
fn meaning(name: Name, others: [Name]) -> Text {
  resolution = resolve(characters(), each([name] + others, others + [name]))
  if resolution.resolved.first_where(one => one.name == name) is some(one) { return one.tag }
  "{resolution.unresolved.first_where(one => one.name == name)?.reason else panic("it's lost")}"
}

test "a series settles a shared name, whether it's typed or inferred" {
  expect meaning("レム", ["deathnote"]) == "rem_deathnote"
  expect meaning("レム", ["emilia"]) == "rem_rezero"
}

test "so does another name for the same character" { expect meaning("ラム", ["Lum-chan"]) == "lum" }

test "a name with one meaning needs no series" { expect meaning("Lum-chan", ["rezero"]) == "lum" }

test "nothing is guessed" {
  expect meaning("レム", ["ラム"]) == "no_clue"
  expect meaning("レム", ["rezero", "deathnote"]) == "conflicting_clues"
  expect meaning("リム", ["rezero"]) == "unknown"
}

test "a tag that rests on an absence is no clue" { expect meaning("レム", ["maid"]) == "no_clue" }

test "an unresolved name lists its candidates, and the clues to each" {
  expect resolve(characters(), ["レム", "rem_rezero", "deathnote"]).unresolved[0].candidates == [
    Candidate { tag: "rem_deathnote", clues: ["deathnote"] },
    Candidate { tag: "rem_rezero", clues: ["rem_rezero", "rezero"] },
  ]
}
