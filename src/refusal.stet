// Errors that tell a caller which field of their request is at fault.
import error { Error }

pub fn invalid(field: Str, reason: Literal) -> Error {
  error.with_field(error.bad_request("{reason}"), field)
}
