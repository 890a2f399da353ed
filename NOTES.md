# Notes

## Open questions about the spec
- **Does a path that never ends have to close its handle?** Decided: no, so long as the function
  that owns the handle can still use it. If no path in its code does, that's a leak, even in an
  endless loop. So a plugin passes with a request that's never finished if it lends the handle to
  a helper that never returns, calls such a helper before it would close it, recurses without end,
  or goes on using it in an endless loop. The other choice is to report a handle from which no path
  leads to an end. That would also refuse an event loop that keeps one open on purpose.
- **Must a warning's path be one that real data can take?** Decided: no. The spec asks for real
  edges and *possible* violations, so a branch is taken both ways, even if an earlier one tested the
  same register. The one exception is a test of the very handle or null that's being followed. That
  can refuse a correct module, but can't pass a wrong one.
- **May a plugin make its own check slow?** Decided: yes, within the limits in README.md. One call
  that passes a handle twice among five has the whole module searched, so ten million instructions
  take 10 s and 5 GB, and not 0.2 s and 100 MB. The other choice is to call such a handle unchecked.
- **Should the budget count a helper's exits?** Decided: no. A summary has an exit for each state
  that the helper can leave a handle in, so hostile code can take more memory with a larger table
  (README.md has the figures). Counting them would stop that, but some modules that now pass or fail
  would be unchecked.
- **Does an unchecked handle fail the module?** Decided: yes, with an exit code of its own.

## Rules that must always hold
1. A module passes only if every handle ends in an allowed state on every path, error exits
   included, and no call is made out of order.
2. A handle that can't be followed is reported as unchecked, and its module never passes.
3. Each warning's path follows real edges in the code, and the handle really breaks the protocol
   at the end of it.
4. A large module takes only seconds, however often its helpers are called.
5. A damaged table or module is refused with a reason. It never crashes the checker, and never
   passes.

## Other rules
- An import that isn't in the table may fail. To say that one is harmless to a handle, give it a
  column that leaves the state alone.
- Only code that an export can reach is checked. A module with no exports is refused.
- Calling the protocol on null is a violation. Each handle, and each null, is followed alone. A test
  of a register that holds it goes one way, so cleanup code may test a handle and skip it if it was
  never opened. A test of any other handle register goes both ways, so code that closes one handle
  only if another is set gets a warning, even if the two are always opened together.
- After a violation or an escape, that handle isn't followed further on that path. Mending one
  warning can uncover another.
- A leak is reported at the step after which nothing reads the handle, in the outermost function
  that holds it.
- Each call that leads a handle into a helper's problem has a warning for each kind of problem, and
  each offending instruction has at least one. Handles that come to be in the same registers and
  state at the same instruction share their later warnings.
- A misuse is a "double finish" if the handle is closed and the call is one that closes handles, a
  "use after closing" if it's any other call, and otherwise "out of order". A state is closed if a
  handle may end in it and no call leads out of it.
- Names are ASCII letters, digits, `_` and `.`, and don't begin with a digit. A table has at most
  65,536 states.
- A listing or a table may begin with one byte-order mark, and is read as if it weren't there.
- A report quotes at most 200 characters of a function's name or of an instruction. It leaves out
  the middle of a longer one, and writes `...` there. `list` writes everything out.
- A module of over 4 GB may be refused as too large, and is if one function takes that much.
- If a module's size or time of change is different at one of its reads, the check starts again, and
  the report is about the new contents alone. A write that keeps both, or comes after the last read,
  isn't noticed, so check a copy that the plugin's author can't write to.
