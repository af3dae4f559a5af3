// Several edits to the catalog, which are previewed or saved together.
import json { Json }
import ./tag_rules { Rule, RuleId }
import ./tags { Tag, TagId }
import ./viewers { Filter, ViewerId }

// Each id has its new definition, or none if it's to be deleted. A change that has a `version` is
// only for the catalog at that version.
pub data Change {
  version: Int? = none,
  tags: Map<TagId, Tag?> = Map(),
  rules: Map<RuleId, Rule?> = Map(),
  viewers: Map<ViewerId, Filter?> = Map(),
} where 1 <= tags.size + rules.size + viewers.size <= 1_000, "needs 1 to 1,000 edits"

// A null `version` is refused, so that a client's slip can't turn the check off.
pub Change is Json { null_is_none = false }

// Names one of a change's edits.
pub type EditId = tag(TagId) | rule(RuleId) | viewer(ViewerId)
