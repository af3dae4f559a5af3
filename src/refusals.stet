// Why an edit to the catalog was refused. A curator gets this as the body of a 409.
import json { Json }

pub type Code = alias_is_an_id | limit_reached

pub data Refusal is Json { error: Code, message: Text }

pub fn alias_is_an_id(id: Str) -> Refusal {
  Refusal { error: :alias_is_an_id, message: "{id} can't be one tag's id and another's alias." }
}

pub fn limit_reached(limit: Int, things: Str) -> Refusal {
  Refusal { error: :limit_reached, message: "There can be at most {limit} {things}." }
}
