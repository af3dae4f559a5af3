// Why an edit or a change to the catalog was refused.
import json { Json }
import server/http
import ./changes { EditId }
import ./rulebook { Cycle }
import ./tag_rules { Dependency }

pub type Code =
  | alias_is_an_id
  | limit_reached
  | unknown_tag
  | tag_in_use
  | depends_on_own_absence
  | built_in
  | not_found
  | stale

pub data Refusal is Json {
  error: Code,
  message: Text,
  cycle: List<Dependency>? = none,
  at: EditId? = none,  // For a change, one of its edits that takes part in the fault.
}

pub fn Refusal.blaming(take self, take at: EditId) -> Refusal { Refusal { ..self, at } }

pub fn Refusal.to_response(self) -> http.Response { http.json(409, json.encode(self)) }

pub fn alias_is_an_id(id: Str) -> Refusal {
  Refusal { error: :alias_is_an_id, message: "{id} can't be one tag's id and another's alias." }
}

pub fn limit_reached(limit: Int, things: Str) -> Refusal {
  Refusal { error: :limit_reached, message: "There can be at most {limit} {things}." }
}

pub fn unknown_tag(id: Str) -> Refusal {
  Refusal { error: :unknown_tag, message: "There's no tag {id}." }
}

pub fn tag_in_use(id: Str, user: Str) -> Refusal {
  Refusal { error: :tag_in_use, message: "The tag {id} is used by {user}." }
}

pub fn depends_on_own_absence(cycle: Cycle) -> Refusal {
  Refusal {
    error: :depends_on_own_absence,
    message: "The tag {cycle.chain[0].tag} would depend on its own absence.",
    cycle: cycle.chain,
  }
}

pub fn built_in(id: Str) -> Refusal {
  Refusal { error: :built_in, message: "The viewer {id} is built in, and can't be changed." }
}

pub fn not_found(take at: EditId) -> Refusal {
  missing = match at {
    :tag(id) => "tag {id}"
    :rule(id) => "rule {id}"
    :viewer(id) => "viewer {id}"
  }

  Refusal { error: :not_found, message: "There's no {missing} to delete.", at }
}

pub fn stale(current: Int) -> Refusal {
  Refusal { error: :stale, message: "The catalog is now at version {current}." }
}
