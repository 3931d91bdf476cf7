// A request that could undo a colleague's work says what its sender saw, and is refused unless
// that's still current. Check it in the transaction that saves, so that it also holds in a race.
import big
import error
import server/http

// An integer that's too long for an Int is stale like any other, and isn't malformed.
pub data Seen is http.Query { seen: big.Integer }

// It's none if it's too long for an Int.
pub fn Seen.to_int(self) -> Int? { @seen.to_int() }

pub fn Seen.names(self, current: Int) -> Bool {
  claim result == (@seen.value() == current)

  @to_int() == current
}

pub fn Seen.require_revision(self, latest: Int) {
  claim succeeds == @names(latest)

  if not @names(latest) {
    fail error.conflict("That isn't the latest revision.", code: "stale_revision")
  }
}
