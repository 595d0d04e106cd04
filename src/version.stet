// A PUT replaces all of an order or a buyer, so one that's made from an older copy would undo
// whatever was saved since. Versions let it be refused.
import error

// This starts at 1, and each accepted PUT adds 1.
pub type Version = Int where it >= 1

// `seen` is the version that the caller read, if they gave it.
pub fn check_version(seen: Version?, current: Version) {
  if seen is some(version) and version != current {
    fail error.conflict(
      "That isn't the current version. Read it again, and make your change to that.",
      code: "stale_version",
    )
  }
}
