// The terms in which `explain` makes its claims.
part of explanation

pub spec fn lists(tags: [ExplainedTag], tag: TagId) -> Bool {
  any one in tags { one.tag == tag }
}

spec fn names_in(reason: Reason) -> [TypedName] {
  match reason {
    :named(named) => named.names
    :inferred(why) => why.names
  }
}

spec fn is_named_by(one: ExplainedTag, name: Name) -> Bool {
  any typed in names_in(one.reason) { typed.name == name }
}

// Each rule that's given as a reason is true of the tags that the artist is shown.
spec fn has_true_reasons(tags: [ExplainedTag]) -> Bool {
  every one in tags {
    if one.reason is :inferred(why) {
      (every tag in why.present { lists(tags, tag) })
        and every tag in why.absent { not lists(tags, tag) }
    }
  }
}

spec fn obeys_running_rules(tags: [ExplainedTag], catalog: Catalog) -> Bool {
  every id: RuleId {
    if catalog.running_rule(id) is some(rule) { obeys(tags, rule) }
  }
}

// The work has the rule's tag, unless one of the rule's conditions isn't met.
spec fn obeys(tags: [ExplainedTag], rule: Rule) -> Bool {
  lists(tags, rule.then)
    or (any tag in rule.when { not lists(tags, tag) })
    or any tag in rule.unless { lists(tags, tag) }
}

// A rule that's given as the reason is one that gives this tag, on just the conditions shown.
spec fn quotes(one: ExplainedTag, why: Inferred, rule: Rule) -> Bool {
  rule.then == one.tag and rule.when == why.present and rule.unless == why.absent
}

spec fn quotes_running_rules(tags: [ExplainedTag], catalog: Catalog) -> Bool {
  every one in tags {
    if one.reason is :inferred(why) {
      catalog.running_rule(why.rule) is some(rule) and quotes(one, why, rule)
    }
  }
}

// Each reason needs only tags of earlier steps, so following reasons never goes in a circle. A rule
// needs its conditions, and a name needs the clues that settled it.
spec fn is_in_steps(tags: [ExplainedTag], found: Map<TagId, Finding>) -> Bool {
  every one in tags { rests_on_earlier_steps(one, found) }
}

spec fn rests_on_earlier_steps(one: ExplainedTag, found: Map<TagId, Finding>) -> Bool {
  match one.reason {
    :inferred(why) => every needed in why.present { is_earlier(needed, one.tag, found) }
    :named(named) => any typed in named.names {
      every clue in typed.clues { is_earlier(clue, one.tag, found) }
    }
  }
}

// The work has all that the rule needs, and yet lacks its tag.
spec fn is_stopped(rule: Rule, tags: [ExplainedTag]) -> Bool {
  not lists(tags, rule.then) and every tag in rule.when { lists(tags, tag) }
}

// `by` has just those of the rule's excluded tags that the work has.
spec fn describes(one: Blocked, rule: Rule, tags: [ExplainedTag]) -> Bool {
  is_stopped(rule, tags) and one.tag == rule.then and every tag: TagId {
    one.by.has(tag) == (rule.unless.has(tag) and lists(tags, tag))
  }
}

// The blocked rules are just the running rules that were stopped, each with what stopped it.
spec fn are_blocked_rules(blocked: [Blocked], tags: [ExplainedTag], catalog: Catalog) -> Bool {
  (every one in blocked {
    catalog.running_rule(one.rule) is some(rule) and describes(one, rule, tags)
  })
    and every id: RuleId {
      if catalog.running_rule(id) is some(rule) and is_stopped(rule, tags) {
        any one in blocked { one.rule == id }
      }
    }
}

// The tags that the artist's names resolve to.
spec fn named_tags(resolved: [Resolved]) -> [TagId] { resolved.map(one => one.tag) }

spec fn is_called_for(
  minimum: Minimum,
  tags: [ExplainedTag],
  names: [Outcome],
  named: [TagId],
  catalog: Catalog,
) -> Bool {
  if minimum.source is :tag(id) {
    any one in tags {
      one.tag == id and label_of(catalog, one.tag) == minimum.label
    }
  } else {
    any name in names {
      is_source(name, minimum.source) and calls_for_just(name, minimum.label, named, catalog)
    }
  }
}

spec fn is_source(name: Outcome, source: Source) -> Bool {
  match name {
    :unresolved(one) => source is :unresolved_name(typed) and one.name == typed
    :resolved(one) => source is :shared_name(typed) and one.name == typed
  }
}

// The label is the highest of the artist's, those of the work's tags, and those that its shared
// names call for. If it's above the artist's, they're shown a true reason.
spec fn has_right_label(
  label: Decision,
  tags: [ExplainedTag],
  names: [Outcome],
  named: [TagId],
  catalog: Catalog,
) -> Bool {
  label.value.rank >= label.chosen.rank
    and (every one in tags { label.value.rank >= label_of(catalog, one.tag).rank })
    and (every name in names {
      every least: Label {
        if calls_for(name, least, named, catalog) { label.value.rank >= least.rank }
      }
    })
    and (label.value == label.chosen
      or any reason in label.raised_by { reason.label == label.value })
    and every reason in label.raised_by { is_called_for(reason, tags, names, named, catalog) }
}

// There's a verdict for each viewer.
spec fn is_audience(
  audience: [Verdict],
  viewers: [Viewer],
  label: Label,
  tags: [ExplainedTag],
  names: [Outcome],
  named: [TagId],
  catalog: Catalog,
) -> Bool {
  audience.size == viewers.size and every at, viewer in viewers {
    is_verdict(audience[at], viewer, label, tags, names, named, catalog)
  }
}

// The viewer is said to see the work just when it's within their limit, they muted none of its
// tags, and none of its names hides it. The reasons given are just those, each once.
spec fn is_verdict(
  verdict: Verdict,
  viewer: Viewer,
  label: Label,
  tags: [ExplainedTag],
  names: [Outcome],
  named: [TagId],
  catalog: Catalog,
) -> Bool {
  verdict.viewer == viewer.id
    and verdict.sees
      == (label.rank <= viewer.filter.up_to.rank
        and (every one in tags { not viewer.filter.muted.has(one.tag) })
        and every name in names { not hides(name, viewer.filter, named, catalog) })
    and verdict.hidden_by.all_distinct(reason => reason)
    and (every tag: TagId {
      verdict.hidden_by.has(:muted_tag(tag)) == (viewer.filter.muted.has(tag) and lists(tags, tag))
    })
    and (every citation: Citation {
      cites(verdict, citation) == any name in names {
        is_cited_as(name, citation) and hides(name, viewer.filter, named, catalog)
      }
    })
    and every shown: Label {
      verdict.hidden_by.has(:label(shown))
        == (shown == label and label.rank > viewer.filter.up_to.rank)
    }
}

spec fn cites(verdict: Verdict, citation: Citation) -> Bool {
  match citation {
    :unresolved(name) => verdict.hidden_by.has(:unresolved_name(name))
    :resolved(name) => verdict.hidden_by.has(:shared_name(name))
  }
}
