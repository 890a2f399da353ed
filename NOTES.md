# Notes

## Open questions about the spec
- **Does each call inside a helper need a warning if it leads a handle to where it's stuck?**
  Decided: no. A stuck handle is its owner's problem, and its path still ends at the owner's call.

## Rules that must always hold
1. A module passes only if every handle ends in an allowed state on every path, error exits
   included, and no call is made out of order.
2. A module never passes if a path leads a handle to where it's stuck, in a loop of its own function
   or at any depth of helpers. A handle is stuck where it's in a state in which it may not end, and
   no path onward brings it to one in which it may, or to another warning about it.
3. A handle that can't be followed is reported as unchecked, and its module never passes.
4. Each warning's path follows real edges in the code, and the handle really breaks the protocol
   at the end of it. A handle is only called stuck if it is.
5. A large module takes only seconds, however often its helpers are called.
6. A damaged table or module is refused with a reason. It never crashes the checker, and never
   passes.
7. `--flags` never hides what a real run can do. A path is left out only if no data can take it, and
   a module never passes because the checker gave up. Rules 1 to 4 are about the paths that remain.
8. With `--flags`, no warning's path takes a branch against what's known on it, from its export on.
9. No warning's path relies on a failure that `--never-fails` has ruled out. The option rules out
   nothing else, and rules 1 to 4 are about the paths that remain.
10. A module with any problem never passes, and a report that leaves warnings out says so. If a
    violation was found, the report has one.

## Other rules
- An import that isn't in the table may fail, unless `--never-fails` names it. To say that one is
  harmless to a handle, give it a column that leaves the state alone.
- The table's `!` wins over `--never-fails`: a call that's marked with it may still fail, and its
  name isn't refused.
- `--never-fails` says nothing about a helper or an export that has one of its names.
- A failure that's ruled out is no way out of a loop or a helper, so `--never-fails` can refuse a
  module that passes without it.
- Only code that an export can reach is checked. A module with no exports is refused.
- Calling the protocol on null is a violation. Each handle, and each null, is followed alone. A test
  of a register that holds it goes one way, so cleanup code may test a handle and skip it if it was
  never opened. Without `--flags`, a test of any other handle register goes both ways, so code that
  closes one handle only if another is set gets a warning, even if they're always opened together.
- A warning's path needn't be one that real data takes. Without `--flags`, a branch is taken both
  ways, even if an earlier one tested the same register. That can refuse a correct module.
- With `--flags`, a branch on a known register goes one way. README.md says what's known. A loop
  whose way out is known never to be taken has none, so the option can refuse a module that passes
  without it.
- Paths that differ only in what's known share one warning. So do two handles, if only what's known
  tells them apart: they meet the same problem at the same place, in the same registers and state.
  The warning is about the first.
- `--spare-facts` bounds following the flags too. Where it runs out, there's an unchecked warning,
  even if no handle is open, and so there is at each call that leads there. A value that can no
  longer decide a branch, judged from the code alone, doesn't multiply the work.
- That includes one that's only compared with numbers that are never exact, such as the result of a
  helper that loads or adds, at any depth. A result that depends on a helper's numbers is taken as
  never exact only if none that the call passes can be.
- After a violation or an escape, that handle isn't followed further on that path. Mending one
  warning can uncover another.
- A leak is reported at the step after which nothing reads the handle, in the outermost function
  that holds it. That's judged from the code alone, even with `--flags` or `--never-fails`.
- A stuck handle is reported in the outermost function that holds it, at each call that may never
  come back, or else at a step that goes back in the loop that it can't leave. Of several such
  steps, that's the last in the function that the handle can go on taking. It has one warning at a
  place, whatever its states. One that nothing reads in an endless loop of its own function is a
  leak.
- A loop that can't be left, and has a call that may never come back, is warned of at the call
  alone.
- Each call that leads a handle into a helper's problem, at any depth, has a warning of that kind
  whose whole path ends inside the call. A misuse's kind is its import and state. Each offending
  instruction has at least one warning too.
- A call in a helper gets a warning of its own only if no other of that kind serves, whichever
  handle that's about. It follows the others for the same place and handle.
- Handles that come to be in the same registers and state at the same instruction share their later
  warnings.
- A misuse is a "double finish" if the handle is closed and the call is one that closes handles, a
  "use after closing" if it's any other call, and otherwise "out of order". A state is closed if a
  handle may end in it and no call leads out of it.
- A report with too many warnings takes whole kinds of problem in the order that they were found,
  violations first, and part of the last kind. The rules on which calls and instructions have a
  warning are about a report that's whole.
- An unchecked handle fails the module, with an exit code of its own.
- With `--flags`, `--spare-facts` also bounds the leaks that a search tells apart, beyond the first
  100,000. Past that, each place still has its leak, and the handles are reported as unchecked too.
- The budget doesn't count a helper's exits, so hostile code can take more memory with a larger
  table. README.md has the figures.
- Names are ASCII letters, digits, `_` and `.`, and don't begin with a digit. A table has at most
  65,536 states.
- A listing or a table may begin with one byte-order mark, and is read as if it weren't there.
- A report quotes at most 200 characters of a function's name or of an instruction. It leaves out
  the middle of a longer one, and writes `...` there. `list` writes everything out.
- A module of over 4 GB may be refused as too large, and is if one function takes that much.
- If a module's size or time of change is different at one of its reads, the check starts again, and
  the report is about the new contents alone. A write that keeps both, or comes after the last read,
  isn't noticed, so check a copy that the plugin's author can't write to.
