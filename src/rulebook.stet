// Puts rules in stages, so that a tag is settled before any rule asks whether it's absent. That can
// be done unless some tag depends on its own absence.
part proofs/cycles

import graph
import ./tag_rules { Condition, Dependency, Rule, RuleId }
import ./tags { TagId }

pub type Rulebook {
  pub readonly rules: Map<RuleId, Rule>,
  pub readonly stage_of: Map<TagId, Size>,  // The stage that settles each tag in the rules.
  pub readonly stages: List<List<RuleId>>,  // The rules that each stage tries.
}
  claim is_staged(@rules, @stage_of)
  // Each rule is tried in the stage that settles its tag, and in no other.
  claim every id, rule in @rules {
    @stage_of.get(rule.then) is some(stage) and stage < @stages.size and @stages[stage].has(id)
  }
  claim every stage, ids in @stages {
    every id in ids {
      @rules.get(id) is some(rule) and @stage_of.get(rule.then) == stage
    }
  }

// Returns -1 for a tag that no rule mentions.
pub spec fn stage_number(stage_of: Map<TagId, Size>, tag: TagId) -> Int {
  stage_of.get(tag) else -1
}

pub spec fn is_staged(rules: Map<RuleId, Rule>, stage_of: Map<TagId, Size>) -> Bool {
  every _, rule in rules { is_staged_rule(rule, stage_of) }
}

pub spec fn is_staged_rule(rule: Rule, stage_of: Map<TagId, Size>) -> Bool {
  stage = stage_number(stage_of, rule.then)
  (every tag in rule.when { stage_number(stage_of, tag) <= stage })
    and every tag in rule.unless { stage_number(stage_of, tag) < stage }
}

// The first tag depends on the absence of the second, and each depends on the next, until the last
// leads back to the first.
pub data Cycle { chain: List<Dependency> }

pub fn Rulebook.of(take rules: Map<RuleId, Rule>) -> Rulebook {
  claim if succeeds { identical(result.rules, old rules) }

  (stage_of, stage_count) = assign_stages(rules)
  var stages = List.filled(stage_count, List<RuleId>())
  for id, rule in rules {
    if not waits_for_conditions(rule, stage_of) { panic("rule {id} is staged too early") }
    stages[stage_of[rule.then]].push(id)
  }

  Rulebook { rules, stage_of, stages }
}

// What a rule needs is settled in its own stage or before, and what it excludes is settled before.
fn waits_for_conditions(rule: Rule, stage_of: Map<TagId, Size>) -> Bool {
  claim if result { is_staged_rule(rule, stage_of) }

  stage = stage_of.get(rule.then) else return false
  rule.when.all(tag => stage_of.get(tag) is some(other) and other <= stage)
    and rule.unless.all(tag => stage_of.get(tag) is some(other) and other < stage)
}

// Tags that depend on each other share a stage, which comes after all others that they depend on.
// Returns each tag's stage, and the number of stages.
fn assign_stages(rules: Map<RuleId, Rule>) -> (Map<TagId, Size>, Size) {
  // An edge leads from a rule's tag to one of its conditions. There can be hundreds of thousands,
  // so they hold positions and not ids.
  var nodes = Map<TagId, ()>(), edges = List<(Int, Int)>(), origins = List<(Int, Condition)>()
  for position in 0..rules.size {
    rule = rules.value_at(position)
    tag = nodes.position_or_insert(rule.then, ())
    for at, condition in rule.when + rule.unless {
      edges.push((tag, nodes.position_or_insert(condition, ())))
      origins.push((position, if at < rule.when.size { :presence } else { :absence }))
    }
  }

  network = graph.Network.from_edges(nodes.size, edges) else panic("every tag has a node")
  components = network.graph.strongly_connected_components()
  for at, (tag, of) in edges {
    if origins[at].1 is :absence and components.labels[tag] == components.labels[of] {
      way_back = network.shortest_path(of, tag, List.filled(edges.size, u32(1)))
        else panic("the tags of a component lead to each other")
      chain = ([u32(at)] + way_back.edges).map(edge => Dependency {
        tag: nodes.key_at(edges[edge].0),
        depends_on: origins[edge].1,
        of: nodes.key_at(edges[edge].1),
        rule: rules.key_at(origins[edge].0),
      })

      fail Cycle { chain }
    }
  }

  var stage_of = Map<TagId, Size>()
  for node, stage in components.labels { stage_of[nodes.key_at(node)] = stage }
  (stage_of, components.count)
}
