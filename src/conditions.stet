// A client passes the revision that it read or previewed, so that its change can't overwrite or do
// anything that it hasn't seen.
import error
import server/http

pub data Condition { based_on: Int? = none }
pub Condition is http.Query { null_is_none = false }

pub fn Condition.check(self, revision: Int) {
  if @based_on is some(expected) and expected != revision {
    fail error.conflict("the set is now at revision {revision}", code: "stale")
  }
}
