// Rules that infer a tag from the presence or absence of others.
import json { Json }
import ./tags { Id, TagId, TagIds }

pub type RuleId = Id

// A work gets the tag `then` if it has all the tags in `when`, and none of those in `unless`. A
// paused rule does nothing to any work.
pub data Rule is Json { when: TagIds = [], unless: TagIds = [], then: TagId, paused: Bool = false }
  where not when.is_empty() or not unless.is_empty(), "needs a tag in `when` or `unless`"

pub fn Rule.tags(self) -> List<TagId> { @when + @unless + [@then] }

// Which running rules to apply: all of them, or only those that have no `unless`.
pub type Kind = any_rule | presence_only

pub fn Rule.is_of(self, kind: Kind) -> Bool { kind is :any_rule or @unless.is_empty() }

pub type Condition = presence | absence

// Because of `rule`, `tag` depends on the presence or the absence of the tag `of`.
pub data Dependency is Json { tag: TagId, depends_on: Condition, of: TagId, rule: RuleId }
