// How tags are found by name or series, and rules by the tags that they name.
part of catalog

data TagIndexes { name: store.Index<Text>, series: store.Index<Text> }

TagIndexes is store.Indexes<TagId, Tag> {
  fn add_keys(edit self, id: TagId, tag: Tag) {
    claim every key: Text {
      @series.has(key) == ((old @series).has(key) or any series in tag.series { series == key })
    }

    for key in tag.name_keys(id) { @name.add(key) }
    for series in tag.series { @series.add(series) }
  }
}

// Stands in the `when` index for a rule that needs no tag. It's not a valid id.
const no_tag = ""

spec fn is_waiting_for(rule: Rule, key: Text) -> Bool {
  not rule.paused
    and ((rule.when.is_empty() and key == no_tag) or any tag in rule.when { tag == key })
}

data RuleIndexes {
  when: store.Index<Text>,  // Only running rules, so explaining a work never meets a paused one.
  paused_when: store.Index<Text>,
  unless: store.Index<Text>,
  then: store.Index<Text>,
}

RuleIndexes is store.Indexes<RuleId, Rule> {
  fn add_keys(edit self, _id: RuleId, rule: Rule) {
    claim every key: Text {
      @when.has(key) == ((old @when).has(key) or is_waiting_for(rule, key))
    }

    claim every key: Text {
      @paused_when.has(key)
        == ((old @paused_when).has(key) or (rule.paused and any tag in rule.when { tag == key }))
    }

    claim every key: Text {
      @unless.has(key) == ((old @unless).has(key) or any tag in rule.unless { tag == key })
    }

    claim every key: Text { @then.has(key) == ((old @then).has(key) or rule.then == key) }

    if rule.paused {
      for tag in rule.when { @paused_when.add(tag) }
    } else {
      if rule.when.is_empty() { @when.add(no_tag) }
      for tag in rule.when { @when.add(tag) }
    }

    for tag in rule.unless { @unless.add(tag) }
    @then.add(rule.then)
  }
}
