# Notes

## Open questions about the spec
- **Does a path that never ends have to close its handle?** Decided: no, so long as the code can
  still use the handle. If nothing ahead ever reads it, that's a leak, even in an endless loop.
- **Must a warning's path be one that real data can take?** Decided: no. The spec asks for real
  edges and *possible* violations, so a branch on a number is taken both ways, even if an earlier
  branch tested the same number. That can refuse a correct module, but can't pass a wrong one.
- **Does an unchecked handle fail the module?** Decided: yes, with an exit code of its own.

## Rules that must always hold
1. A module passes only if every handle ends in an allowed state on every path, error exits
   included, and no call is made out of order.
2. A handle that can't be followed is reported as unchecked, and its module never passes.
3. Each warning's path follows real edges in the code, and the handle really breaks the protocol
   at the end of it.
4. A large module takes only seconds, however often its helpers are called.
5. A damaged table or module is refused with a reason. It never crashes the checker, and never
   passes.
