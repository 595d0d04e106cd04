// Errors that tell a caller which field of their request is at fault.
import error { Error }

pub fn invalid(field: Str, reason: Literal) -> Error {
  error.with_field(error.bad_request("{reason}"), field)
}

// For a request that's well formed, but doesn't fit what has already happened.
pub fn conflict(field: Str, code: Literal, reason: Literal) -> Error {
  error.with_field(error.conflict("{reason}", code: "{code}"), field)
}
