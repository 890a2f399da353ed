# How the checker works
This page is for someone who's going to change the code. [README.md](README.md) and
[NOTES.md](NOTES.md) have the rules that it keeps, and README.md says what's proved.

## The stages of `check`
1. **Loading** (src/loading.stet) reads the module in pieces, and makes an *outline*. That keeps a
   word, called an *op*, for each instruction that isn't just arithmetic. If a fast reader refuses
   the module, a plain one has the last word. src/instructions.stet reads a function back when its
   numbers or its text are needed.
2. The outline and the table make the **subject** (src/subject.stet), in which each import has a
   *role* (src/roles.stet).
3. With `--flags`, **unfolding** (src/unfolding.stet) makes a *variant* of a function for each way
   of calling it, with just the paths that remain. **Flattening** (src/flattening.stet) writes those
   out as a module with no flags, for the screen.
4. **The screen** (src/screening.stet) sums up each helper for all states at once. It clears most
   exports, and the rest are its *suspects*. The *skimmer* clears an ordinary export in one pass,
   and the *walker* takes all other functions. README.md calls this stage the quick pass.
5. **The search** (src/search.stet) follows each handle, and remembers the way to each *fact*. A
   *guided* search (src/guidance.stet) takes just the suspects, and a *whole* one takes every
   export. src/checker.stet says which one runs.
6. src/warnings.stet turns its findings into warnings, src/paths.stet rebuilds the path to each, and
   src/report.stet words them.

## When the whole module is searched
- The screen can't be sure that a whole search would stay within `--spare-facts`.
- By the table, the calls that the module makes could lead to over 31 states, in some order.
- A helper that takes over four handles is passed one handle in several of them, in over 256 ways or
  through 32 or more such calls in a row.
- The code is too tangled for the screen or for a guided search, or a guided search finds nothing in
  its suspects, or rebuilds a wrong path.
- Without `--flags`, thousands of suspects share long helpers, or the report is over 64 MB or leaves
  warnings out.
- With `--flags`, the flags use up their budget or unfold the module to many times its size, or the
  suspects and the helpers that their printed paths go into don't fit within `--spare-facts`.

## Where the tests are
- A module's own tests are beside it, and src/command/ runs the whole command, with a file for each
  subject.
- src/plain/ is a slow, simple checker, and src/machine.tests is an interpreter. The tests compare
  the real checker with both, on modules from src/generator.tests and src/growth.tests. Don't merge
  either of those two, a plain reader or a spec function with the code that it checks.
- The scripts in test/ run the built program. The Python ones do so through test/harness.py, and
  take pieces of their modules from test/shapes.py and test/payments.py.

A change has to pass `stet prove --thorough`, and then `stet test --thorough --scripts`.
