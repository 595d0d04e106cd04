// Reads what a preview or a new list is asked to pack. A slip that went unnoticed would pack
// everything, so whatever isn't understood is refused.
import error
import url
import server/http { Request }
import ./combination { Label }
import ./refusal { invalid }
import ./scope { Part, Scope }

// A Bool in a query would also accept words such as "yes".
pub type Flag = Text where it == "true" or it == "false", "must be true or false"

pub data ListOptions { interim: Flag = "false", dimension: Label? = none, value: Label? = none }
pub ListOptions is http.Query { null_is_none = false }

const option_names: List<Text> = ["interim", "dimension", "value"]

pub fn read_scope(request: Request, options: ListOptions) -> Scope {
  // The library skips the names that ListOptions doesn't have.
  for param in url.parse_query(request.target().cut('?').1 else "") {
    if not option_names.has(param.name) { fail invalid(param.name, "isn't an option") }
  }

  // A GET's handler can't take an http.Body, so this reads it by hand.
  if not holds_nothing(request.any_sent().body()) {
    fail error.bad_request("This route takes its options in the query, and nothing in the body.")
  }

  part: Part? = match (options.dimension, options.value) {
    (none, none) => none
    (some(dimension), some(value)) => Part { dimension, value }
    (some(_), none) => fail invalid("value", "is needed with a dimension")
    (none, some(_)) => fail invalid("dimension", "is needed with a value")
  }

  Scope { is_interim: options.interim == "true", part }
}

fn holds_nothing(body: [u8]) -> Bool {
  body.filter(byte => not byte.is_space()).utf8() is some("" | `{}` | "[]" | "null")
}
