# A plugin that follows request.table on every path.

import open() -> handle
import validate(h0)
import amount(h0) -> number
import finish(h0)
import abandon(h0)
import charge(n0)

export pay()
  h0 = open_valid()
  n0 = amount(h0)
  charge(n0) catch declined
  finish(h0)
  return
declined:
  abandon(h0)
  fail

# Returns a validated request, or fails with nothing left open.
function open_valid() -> handle
  h0 = open()
  validate(h0) catch invalid
  return h0
invalid:
  abandon(h0)
  fail
