# A plugin with a leak, a double finish, a use after closing, and a handle that can't be followed.

import open() -> handle
import validate(h0)
import amount(h0) -> number
import finish(h0)
import abandon(h0)
import charge(n0)

export pay()
  h0 = open()
  validate(h0) catch invalid
  n0 = amount(h0)
  charge(n0)                   # If this fails, the request stays open.
  finish(h0)
  return
invalid:
  abandon(h0)
  fail

export refund(n0)
  h0 = open()
  h1 = h0
  settle(h0, n0) catch failed
  n1 = amount(h1)              # `settle` has finished it by now.
  return
failed:
  abandon(h1)                  # `settle` has already abandoned it.
  fail

function settle(h0, n0)
  validate(h0) catch undo
  charge(n0) catch undo
  finish(h0)
  return
undo:
  abandon(h0)
  fail

export defer(n0)
  h0 = open()
  store n0, h0
  return
