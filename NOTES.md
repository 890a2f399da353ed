# Notes

## Rules that must always hold
1. A module passes only if every handle ends in an allowed state on every path, error exits
   included, and no call is made out of order. However many warnings a report leaves out, it says
   that it has, its module doesn't pass, and it shows a violation if one was found.
2. A module never passes if a path leads a handle to where it's stuck, in a loop of its own function
   or at any depth of helpers. A handle is stuck where it's in a state in which it may not end, and
   no path onward brings it to one in which it may, or to another warning about it.
3. A module never passes because the checker gave up. A handle that can't be followed is reported as
   unchecked, and so are flags that can't be.
4. Each warning's path follows real edges in the code, and the handle really breaks the protocol, or
   is stuck, at the end of it. The path relies on no failure that `--never-fails` has ruled out.
   With `--flags`, it takes no branch against what's known on it, from its export on.
5. A large module takes only seconds, however often its helpers are called.
6. A damaged table or module is refused with a reason. It never crashes the checker, and never
   passes.
7. `--flags` leaves a path out only if no data can take it, and `--never-fails` rules out only the
   failures of the imports that it names. Rules 1 to 4 are about the paths that remain.

## Other rules
These are the ones that neither SPEC.md nor README.md gives.

### What's checked
- Only code that an export can reach is checked. A module with no exports is refused.
- After a violation or an escape, that handle isn't followed further on that path. Mending one
  warning can uncover another.

### Which warnings there are, and where
- A misuse is a "double finish" if the handle is closed and the call is one that closes handles, a
  "use after closing" if it's any other call, and otherwise "out of order". A state is closed if a
  handle may end in it and no call leads out of it.
- A leak is reported in the outermost function that holds the handle. A handle that nothing reads in
  an endless loop of its own function is a leak, and isn't called stuck.
- A stuck handle has one warning at a place, whatever its states. If its loop has several steps that
  go back, the place is the last in the function that the handle can go on taking. If the loop has
  calls that may never come back, each of those has a warning, and the loop has none.
- Each call that leads a handle into a helper's problem, at any depth, has a warning of that kind
  whose whole path ends inside the call. A misuse's kind is its import and state. Each offending
  instruction has at least one warning too. But a stuck handle is its owner's problem, so its path
  ends at the owner's call, and the calls inside helpers get no added warnings for it.
- A call in a helper gets a warning of its own only if no other of that kind serves, whichever
  handle that's about. It follows the others for the same place and handle.
- Handles that come to be in the same registers and state at the same instruction share their later
  warnings, which are about the first. With `--flags`, so do handles and paths that differ only in
  what's known.
- A report with too many warnings takes whole kinds of problem in the order that they were found,
  violations first, and part of the last kind. The rules on which calls and instructions have a
  warning are about a report that's whole.

### What `--spare-facts` counts
- Where it runs out in following the flags, each call that leads there has an unchecked warning too.
- A value that's only compared with numbers that are never exact, such as the result of a helper
  that loads or adds, costs nothing, at any depth. A result that depends on a helper's numbers is
  taken as never exact only if none that the call passes can be.
- With `--flags`, it also bounds the leaks that are told apart, beyond the first 100,000. Past that,
  each place still has its leak, and the handles are reported as unchecked too.
- It doesn't count a helper's exits, which is why a larger table lets hostile code take more memory.

### Input and output
- Names are ASCII letters, digits, `_` and `.`, and don't begin with a digit. A table has at most
  65,536 states.
- A listing or a table may begin with one byte-order mark, and is read as if it weren't there.
- A module of over 4 GB may be refused as too large, and is if one function takes that much.
- If a module's size or time of change is different at one of its reads, the check starts again, and
  the report is about the new contents alone. A write that keeps both, or comes after the last read,
  isn't noticed.
- A report quotes at most 200 characters of a function's name or of an instruction. It leaves out
  the middle of a longer one, and writes `...` there. `list` writes everything out.
