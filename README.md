# callorder

Checks that a plugin's calls come in the order that a protocol allows. You give it a state table and
a module of bytecode. It follows every handle through copies, branches, error exits and helper
calls, and prints a short path to each leak, double finish, use after closing, call out of order or
stuck handle. A module of ten million instructions takes 0.1 to 0.2 seconds on four cores, and about
100 MB.

    stet build -o tmp/callorder
    tmp/callorder check examples/request.table examples/good.listing
    tmp/callorder check examples/request.table examples/bad.listing

The first passes. The second prints [four warnings](examples/bad.report), which begin:

    leak at pay:14: the handle from pay:11 is left validated
      pay:11  h0 = open()                 now opened
      pay:12  validate(h0) catch invalid  now validated
      pay:13  n0 = amount(h0)             still validated
      pay:14  charge(n0)                  error exit <- never used again

A module can be a text listing or binary bytecode. `pay:14` is line 14 of a listing, and `pay+3` is
instruction 3 of a binary function.

    tmp/callorder assemble examples/bad.listing > tmp/bad.bin
    tmp/callorder list tmp/bad.bin
    tmp/callorder check examples/request.table tmp/bad.bin --full

| Option of `check` | What it does |
|-|-|
| `--flags` | Follows flags and status codes, and leaves out the paths that they rule out (see "Following flags") |
| `--full` | Starts each path at an export, and shows every instruction and call. Otherwise a path starts with its handle, and shows just the turns and what happens to the handle |
| `--never-fails NAMES` | Names imports outside the table that never fail, separated by commas (see "Imports that never fail") |
| `--steps N` | Keeps the last N instructions of a path, shown or not. The default is 100 |
| `--spare-facts N` | Allows more work on tangled code (see "Unchecked handles"). The default is 4000000 |

| Exit code | Meaning |
|-|-|
| 0 | The module passes |
| 1 | There's a possible violation |
| 2 | The command line, the table or the module is wrong, or can't be read |
| 3 | No violation was found, but a handle is unchecked |
| 4 or over 100 | The output was lost or the run broke off, so there's no verdict |

A report holds at most 100,000 warnings. If there are more, it prints that many in the usual order,
and its last line counts just those. An unchecked handle never takes a violation's place.

    failed: 100,000 violations, 0 unchecked, and more not shown

## The state table
    state      ends  open    validate!           amount     finish    abandon
    new        -     opened  -                   -          -         -
    opened     no    -       validated/rejected  opened     -         abandoned
    validated  no    -       -                   validated  finished  abandoned
    rejected   no    -       -                   rejected   -         abandoned
    finished   yes   -       -                   -          -         -
    abandoned  yes   -       -                   -          -         -

- `ends` says whether a handle may end in that state. Each later column is an import's name.
- A cell is the state after the call, or `-` if the call isn't allowed.
- A call marked `!` can fail. That leaves the state alone, unless the cell names another after `/`.
- The row `new` comes first, and says which calls open a handle. Such an import returns a handle and
  takes none. Each of the others takes one handle and returns none. All may take numbers.

## The bytecode
A function has the handle registers `h0` to `h63` and the number registers `n0` to `n63`. Arguments
arrive in the lowest ones, handles first, and the rest start as null or 0. Below, `r` is either
kind. In a table or a listing, `#` begins a comment. src/binary.stet describes the binary form.

| Line | Meaning |
|-|-|
| `import f(h0, n0) -> number` | The host provides `f`. The result is `-> handle`, `-> number` or left out |
| `export f()`, `function f()` | Begins a function that the host may call, or a helper |
| `label:` | Names the next instruction |
| `n0 = 5`, `n0 = n1 + n2` | A constant, or one of `+ - * < ==`, which never fail |
| `r0 = r1`, `h0 = null` | Copies or clears a register |
| `r0 = load n1`, `store n1, r0` | Reads or writes memory at the address in `n1` |
| `goto label` | Jumps |
| `if r0 goto label`, `unless r0 goto label` | Jumps if `r0` isn't null or 0, or if it is |
| `f(h0)`, `r0 = f(h0) catch label` | Calls. If `f` fails and there's no `catch`, the caller fails too |
| `return`, `return r0`, `fail` | Leaves the function, normally or by an error exit |

## Imports that never fail
An import that isn't in the table may fail, so calling one with no `catch` while a request is open
is a leak. If your host's `log` and `now` never do, say so with `--never-fails log,now`. That works
for listings and bytecode, with or without `--flags`.

- A call of a named import always comes back normally. It doesn't go to its `catch` label, and
  doesn't make its caller fail. A warning stays if some other path leads to its problem.
- Its result is still unknown, and a handle that goes to it or comes from it is still unchecked. A
  leak is still placed by the code alone, which includes the `catch` that's never taken.
- Names match exactly. One that's repeated, or that the module doesn't import, does no harm. An
  empty one is refused with exit code 2. If the option is given twice, the last counts.
- Naming a helper, an export or a call that's in the table changes nothing. If the call is marked
  `!`, it may still fail.
- A loop that's only left by such a failure now has no way out, so **the option can refuse a module
  that passes without it.**

## Stuck handles
A handle is stuck where it's in a state in which it may not end, and no path onward brings it to one
in which it may, or to another warning about it. That can be in a loop with no way out, in a helper
that never returns, or in a recursion without end. It's a violation if any path leads there:

    stuck at pay:16: the handle from pay:15 can be left open forever
      pay:15  h0 = open()  now opened
      pay:16  price(n0)    <- here

The warning is in the outermost function that holds the handle, at the call that may never come back
or else at the loop's last step back. **Whether a loop really ends isn't checked.** A loop passes if
it has a way out, whether or not real data takes it. So does an endless one that closes each handle
that it opens, or in which a handle keeps coming back to a state in which it may end.

## Following flags
With `--flags`, the checker follows what's known about each register along each path, and a branch
on a known register goes only the way that it really would. So a plugin may keep a "done" flag, have
a helper return a status code, or close two requests after testing just one. This is all that's
known:

- A number is known exactly if it's a constant or the starting 0. `==` and the signed `<` of two
  exact numbers give exactly 1 or 0. Any other comparison is unknown, and so is every result of `+`,
  `-` or `*`.
- A handle register is null at the start or after `= null`, and set once a handle is opened into it.
  Closing the handle leaves it set. That holds whichever handle is being followed.
- An export's arguments from the host, loaded values and imports' other results are unknown.
- A branch on an unknown register goes both ways. On one side that register is then exactly 0 or
  null. On the other it's set, which decides branches but not comparisons. Only that register learns
  this: earlier copies don't, nor does the caller's.
- What's known goes along with copies, helpers' arguments and helpers' results, at any depth,
  recursion included. It lasts until the register is written. A call that fails doesn't write its
  result.
- A helper's result stays tied to what it did to each handle on that path. What one call passes
  never affects another call.

Every warning, and the path that's printed for it, is on the paths that remain. A leak is still
placed where the code alone says that nothing reads the handle. A loop whose way out is known never
to be taken has none, so **the option can refuse a module that passes without it.**

A value is forgotten once the code alone shows that it can't decide another branch, as when it's
only compared with a number that's loaded, in place or by a helper. So only flags that are pending
together multiply the work. Following them has a budget as large as the search's (below). Where it
runs out, that's reported as unchecked even if no handle is open:

    unchecked at pay:32: there are too many cases to follow for the flags (--spare-facts allows more)

## Unchecked handles
A handle is unchecked if it's stored in memory or loaded from it, if it goes to or comes from an
import that isn't in the table, or if an export is given it or returns it. So is one that may be in
too many combinations of registers. A fact is one case of a handle at an instruction. Each function
is allowed 8 for each of its instructions, and then draws on `--spare-facts`. To say that an import
is harmless to a handle, give it a column that leaves the state alone.

## Hostile code
The budget and the limit on warnings bound the time and the memory, but no bound is proved. These
are the worst that have been tried, with the default options, examples/payment.table and modules of
up to 300 KB as bytecode:

| | Time | Memory | Report |
|-|-|-|-|
| Without `--flags` | 15 s | 1 GB | 0.4 GB, or 4 GB if the names are long |
| With `--flags` | 40 s | 2.2 GB | the same |

**A larger module is allowed more, so limit a plugin's size or the checker's memory.** Each half
million instructions adds as much as the default `--spare-facts`, even as dead code, which
takes one byte for each. With `--flags`, a hostile module of 1.1 MB has taken 4 GB. A larger table
allows more too: about 50 MB for each state, and more time for each `-` in it. A report grows with
`--steps`.

## Speed
test/payments.py writes a module of 10 million instructions in 270,000 functions, for the twelve
states of examples/payment.table. It has about 1,800 warnings.

| Form | Four cores | One core | Memory |
|-|-|-|-|
| Bytecode, 56 MB | 0.11 s | 0.37 s | 105 MB |
| Listing, 203 MB | 0.18 s | 0.65 s | 100 MB |

Code that may hold a handle forever takes a closer look (src/traps.stet and src/stuck.stet). If
every export is an endless loop, or every loop is left only by a failure, that about doubles the
time.

1. **Loading** (src/loading.stet) reads the file in pieces, and keeps a word for each instruction
   that isn't just arithmetic.
2. **The screen** (src/screening.stet) sums up each helper for all states at once, and finds the
   exports that may have a problem.
3. **The search** (src/search.stet and src/guidance.stet) follows just those, and finds the paths.

Sometimes the whole module is searched instead, on one core. That takes about 0.7 s and 500 MB for
each million instructions. Without `--flags`, the report is the same. It happens if:
- the screen can't be sure that a whole search would stay within `--spare-facts`. With the default,
  a module like the one above gets there at about 28 million instructions, so raise it for those;
- by the table, the calls that the module makes could lead to over 31 states, in some order;
- a helper that takes over four handles is passed one handle in several of them, in over 256 ways or
  through 32 or more such calls in a row;
- the code is very tangled; or
- without `--flags`, thousands of suspects share long helpers, or the report is over 64 MB or leaves
  warnings out.

With `--flags`, the module is first unfolded into the paths that remain (src/unfolding.stet), on one
core. The screen then takes those as a module with no flags (src/flattening.stet).
`test/payments.py 236000 1 1` writes 10 million instructions whose loops count, and in which nine
exports in ten rely on a flag or a status code. It needs under a quarter of the default spare facts.

| Form, with `--flags` | Time | Memory |
|-|-|-|
| Bytecode, 54 MB | 6 s | 1.4 GB |
| Listing, 199 MB | 6 s | 1.3 GB |

Those times are from a busier machine, on which the first table's bytecode took 0.4 s.
A whole search is also made if the flags use up their budget or unfold the module to many times its
size, or if the suspects, and the helpers that their printed paths go into, don't fit within
`--spare-facts`.

**With `--flags`, a whole search can change the verdict.** Usually only the suspects' facts have to
fit within `--spare-facts`, but then the whole module's have to. If they don't, there are unchecked
warnings about "too many cases", and violations may be missing. A bad module still never passes, and
more spare facts bring the report back: the large module above has enough with 40000000. So these
can still alter a verdict:
- states that the module never comes to, if its calls could lead to them and they make over 31;
- harmless code that has the module searched whole, or that takes the last of the spare facts; and
- `--full` or `--steps`, if the helpers that they add to the paths don't fit in the budget.

Other unused states change nothing, and nor does a call that just passes a handle twice.

## What's proved, and what's tested
That a passing module is safe in every real run isn't proved end to end. The stages below are
proved, except where a line says "only tested". Only the first line rules out a crash. The
proofs start from the table and the module as they were read, and that they're read rightly is only
tested. So is that a correct module passes.

**Reading**
- No bytes can crash the loading of a binary module, short of using up memory. That covers the fast
  reader that `check` uses, and the plain one. It's only tested of tables and listings, of the
  fallback below, and of reading instructions again for `--flags` or to quote them in a report.
- The checker keeps a digest of each instruction, called an op, and packing that into a word loses
  nothing. That each instruction gets the right op, and that it's found again, is only tested.

**The table**
- If a large table's unused states are dropped, each row and cell that's left says what it did
  before. That only unused ones are dropped is only tested.

**Imports**
- An import goes by the table if that has a column of its name. Any other is taken never to fail
  just if its name is one of those given. Splitting `--never-fails` into names is only tested, and
  so is that `--flags` keeps to them.

**Registers**
- Writing a register, or passing any number of arguments, changes the set of registers that hold a
  handle in exactly the right way.
- A handle register counts as still in use just if some path in its function reads it before writing
  it.

**Flags**
- Whatever the registers really hold, what's known of them stays true across an instruction, across
  a branch, and when values are forgotten. A side of a branch is only ruled out if no data can take
  it, and a branch on a known register goes only its real way (src/knowledge.stet). That as much
  is known as "Following flags" says is only tested.
- A module whose flags weren't followed to the end can't pass by the screen. A whole search that
  comes to such a place, with a handle or with none, reports something as unchecked.
- That the unfolding applies those rules at every step and call, forgets only what can't decide a
  branch, and marks each place where it gave up, is only tested. So is that the screen is given
  those same paths. The claims below take both as given.

**The screen** has a quick skimmer for ordinary exports, and a walker for all other functions. Both
go by a summary of what each call can do.
- Every export is cleared or becomes a suspect, to be searched. No suspect is lost between the
  cores.
- A call in the table does just what its column says to the handle that it's passed. **The rest of
  its summary is only tested:** that a call such as `open` starts a handle, in the right state, and
  that the caller's other handles are followed past the call and its failure.
- A handle that goes to or comes from any other import counts as a problem. Apart from that, such an
  import can always return, and has an error exit unless it's taken never to fail.
- The skimmer only clears an export if it has covered every case of every handle and null in it, no
  op has a problem with one, and each may end where it leaves the function
  (src/skimmer_rules.stet). Nor may one be open at a call whose summary says that it can get stuck
  there. That it doesn't clear a leak or a stuck handle in the export's own loops is only tested.
- The walker reaches every op that control can, starts every handle and null, and follows each to
  every problem and way out (src/walker_rules.stet). A call that has no summary yet counts as a
  problem.
- Those two are about one function, given its callees' summaries. That they're handed the right
  code and summaries, that recursion is repeated until it settles, and that a helper's own problems
  reach all of its callers are only tested. So is finding where a handle can get stuck.

**The search**
- A whole search starts at every export. For each fact it notes all that the instruction can do
  (src/effects.stet), and takes each call on by every exit of its callee. If it leaves a fact out,
  it reports something as unchecked. That it does so only when the budget has run out is only
  tested, and so is that those rules cover real runs, with a real call stack.
- Each handle that a whole search finds to be stuck is reported. That it finds them all, and no
  others, is only tested.
- A search of just the suspects shares the proof for each instruction. That it finds all that a
  whole one would is only tested, but a slip there can't pass a module.

**Warnings and the verdict**
- Every suspect is handed to a core, and no warning is lost between the cores.
- Each problem that a search finds has a warning, unless there are 100,000 already and they're
  marked as having more. If it finds a violation, at least one warning is a violation.
- That each call that leads into a helper's problem is on the path of a warning is only tested. So
  is printing them, with a last line that says if there are more.
- Apart from `--help`, `check` exits with 0 only if the screen suspects nothing, or a whole search
  finds nothing.

**Checked on every run**
- Before a path is printed, each step has to lead to the next by an edge of the code, and the last
  has to be at the warning. No step may be the failure of an import that never fails. Otherwise the
  whole module is searched, and if that path is wrong too, the run breaks off with no verdict.
- The rest of a path is only tested: that a return goes back to the very call that it came from,
  that a helper which the path doesn't enter can really return or fail as shown, that the handle
  breaks the protocol at the end, and that the path agrees with the flags.
- If a fast reader refuses a module, the plain one reads it. It either says what's wrong, or the
  module is checked from its reading.

**Tested** on random tables and modules, with up to eight functions, six handle parameters,
registers up to h63, and up to 70 states:
- Whatever goes wrong in a plain interpreter with a real call stack, on a path that it has time to
  try, has a warning. Each call that lent the handle there is on the path of a warning of that kind.
- Wherever the interpreter finds a handle in a loop that it can't leave or be closed in, at any
  depth of calls, there's a warning at the right place. It can't see the end of a recursion, so
  handles that are stuck in those are tested against the plain checker, and by examples.
- The interpreter can take each warning's full path, edge by edge, and meets that problem there. The
  short path is a part of the full one.
- The screen suspects just the exports in which the plain checker in src/plain finds a problem, on
  modules that are correct or one edit away from it.
- The report is the same as the plain checker's, byte for byte, even where the budget runs out.
- With `--flags`, the first three hold of an interpreter that follows flags and forgets nothing, and
  the first also of one that runs on real numbers. A search of the suspects gives the report of a
  whole one, and that's the plain checker's if no branch is ever known. The two searches can differ
  where the whole one runs out of budget (see "Speed"), but unused states and wide calls don't
  change a report even there.
- With a small limit on warnings, the report is a part of the plain checker's, in order, and has the
  same verdict. Its last line counts that part, and says that there's more.
- With `--never-fails`, the first three hold of an interpreter in which the named imports can't
  fail, with flags or without. The report is the plain checker's, or with flags a whole search's.
- The fast and plain readers accept and refuse the same modules, damaged ones included, and read
  them alike.

Examples test the readers of tables and listings, the wording and the exit codes. test/large.py
times modules of up to ten million instructions, calls 100,000 deep, and hostile ones. test/costs.py
measures modules whose parts could multiply each other's cost, and test/hostile.py small ones with
floods of warnings or flags. test/large_flags.py and test/large_never_fails.py check the large
module with those options, and test/large_verdicts.py that harmless changes leave its report alone.
No bound on time or memory is proved.

A warning may be on a path that no real data takes. Without `--flags`, each handle or null is
followed alone, and only a test of that very value has a known outcome. Every other branch is taken
both ways, whether it tests a number or another handle register. The tests' interpreter allows the
same. Calling the protocol on null is a violation. [NOTES.md](NOTES.md) has the other decisions.
