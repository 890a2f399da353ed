# callorder

callorder checks that a plugin makes its calls in the order that a protocol allows. For example, a
payment plugin may have to open a request, validate it, and then finish or abandon it exactly once.

You give it the protocol as a state table, and the plugin as a module of bytecode. The plugin holds
each request by a *handle*. The checker follows every handle through copies, branches, error exits
and helper calls, without running the plugin. It prints a short path to each leak, double finish,
use after closing, call out of order or handle that can stay open forever.

## Checking a plugin
Build the program, and check a correct plugin, from the top of this project:

    stet build -o tmp/callorder
    tmp/callorder check examples/request.table examples/good.listing

That prints `passed: every handle follows the protocol`. Now check one that has some faults:

    tmp/callorder check examples/request.table examples/bad.listing

It exits with 1, and prints [four warnings](examples/bad.report). This is the first:

    leak at pay:14: the handle from pay:11 is left validated
      pay:11  h0 = open()                 now opened
      pay:12  validate(h0) catch invalid  now validated
      pay:13  n0 = amount(h0)             still validated
      pay:14  charge(n0)                  error exit <- never used again

It says that the function `pay` opens a request on line 11, and that if `charge` fails on line 14,
nothing finishes or abandons that request.

A module can be a text listing, as those are, or binary bytecode. `assemble` turns a listing into
bytecode, and `list` turns it back. In a report on bytecode, `pay+3` is instruction 3 of `pay`,
counted from 0.

    tmp/callorder assemble examples/bad.listing > tmp/bad.bin
    tmp/callorder list tmp/bad.bin
    tmp/callorder check examples/request.table tmp/bad.bin --full

## Before you trust a pass
**Check a copy of the bytecode that will run, which the plugin's author can't write to.**
- A file that's changed through a memory mapping during the check can pass, even if it was never
  correct at any moment.
- A listing that's cut short between two functions can pass, since nothing marks its end. Bytecode
  that's cut short is refused.
- A lone carriage return (CR) doesn't end a comment. So a listing can hide a line from the checker
  that an editor, or another assembler, takes for code.

## Options and exit codes
| Option of `check` | What it does |
|-|-|
| `--flags` | Follows flags and status codes, and leaves out the paths that they rule out (see "Following flags") |
| `--full` | Starts each path at an export, and shows every instruction and call. Otherwise a path starts with its handle, and shows just the turns and what happens to the handle |
| `--never-fails NAMES` | Names imports outside the table that never fail, separated by commas (see "Imports that never fail") |
| `--steps N` | Keeps the last N instructions of a path, shown or not. The default is 100 |
| `--spare-facts N` | Allows more work on tangled code (see "Unchecked handles"). The default is 4000000 |

| Exit code | Meaning |
|-|-|
| 0 | The module passes |
| 1 | There's a possible violation |
| 2 | The command line, the table or the module is wrong, or can't be read |
| 3 | No violation was found, but a handle is unchecked |
| 4 or over 100 | The output was lost or the run broke off, so there's no verdict |

A report holds at most 100,000 warnings. If there are more, it prints that many in the usual order,
and its last line counts just those. An unchecked handle never takes a violation's place.

    failed: 100,000 violations, 0 unchecked, and more not shown

## The state table
    state      ends  open    validate!           amount     finish    abandon
    new        -     opened  -                   -          -         -
    opened     no    -       validated/rejected  opened     -         abandoned
    validated  no    -       -                   validated  finished  abandoned
    rejected   no    -       -                   rejected   -         abandoned
    finished   yes   -       -                   -          -         -
    abandoned  yes   -       -                   -          -         -

- `ends` says whether a handle may end in that state. Each later column is an import's name.
- A cell is the state after the call, or `-` if the call isn't allowed.
- A call marked `!` can fail. That leaves the state alone, unless the cell names another after `/`.
- The row `new` comes first, and says which calls open a handle. Such an import returns a handle and
  takes none. Each of the others takes one handle and returns none. All may take numbers.

## The bytecode
A function has the handle registers `h0` to `h63` and the number registers `n0` to `n63`. Arguments
arrive in the lowest ones, handles first, and the rest start as null or 0. Below, `r` is either
kind. In a table or a listing, `#` begins a comment, which runs to the next line feed.
src/binary.stet describes the binary form.

| Line | Meaning |
|-|-|
| `import f(h0, n0) -> number` | The host provides `f`. The result is `-> handle`, `-> number` or left out |
| `export f()`, `function f()` | Begins a function that the host may call, or a helper |
| `label:` | Names the next instruction |
| `n0 = 5`, `n0 = n1 + n2` | A constant, or one of `+ - * < ==`, which never fail |
| `r0 = r1`, `h0 = null` | Copies or clears a register |
| `r0 = load n1`, `store n1, r0` | Reads or writes memory at the address in `n1` |
| `goto label` | Jumps |
| `if r0 goto label`, `unless r0 goto label` | Jumps if `r0` isn't null or 0, or if it is |
| `f(h0)`, `r0 = f(h0) catch label` | Calls. If `f` fails and there's no `catch`, the caller fails too |
| `return`, `return r0`, `fail` | Leaves the function, normally or by an error exit |

## Which paths are checked
A warning may be on a path that no real data takes, so a correct module can be refused. Without
`--flags`, each handle is followed alone, and so is each null, since calling the protocol on null is
a violation. A test of a register that holds that very value goes one way, so cleanup code may skip
a handle that was never opened.

Every other branch is taken both ways, whether it tests a number or another handle, and even if an
earlier branch tested the same register. So code that closes one request only if another is set gets
a warning, even if they're always opened together. For such code, use `--flags`.

## Imports that never fail
An import that isn't in the table may fail, so calling one with no `catch` while a request is open
is a leak. If your host's `log` and `now` never do, say so with `--never-fails log,now`. That works
for listings and bytecode, with or without `--flags`.

- A call of a named import always comes back normally. It doesn't go to its `catch` label, and
  doesn't make its caller fail. A warning stays if some other path leads to its problem.
- Its result is still unknown, and a handle that goes to it or comes from it is still unchecked. A
  leak is still placed by the code alone, which includes the `catch` that's never taken.
- Names match exactly. One that's repeated, or that the module doesn't import, does no harm. An
  empty one is refused with exit code 2. If the option is given twice, the last counts.
- Naming a helper, an export or a call that's in the table changes nothing. If the call is marked
  `!`, it may still fail.
- A loop that's only left by such a failure now has no way out, so **the option can refuse a module
  that passes without it.**

## Stuck handles
A handle is stuck where it's in a state in which it may not end, and no path onward brings it to one
in which it may, or to another warning about it. That can be in a loop with no way out, in a helper
that never returns, or in a recursion without end. It's a violation if any path leads there:

    stuck at pay:16: the handle from pay:15 can be left open forever
      pay:15  h0 = open()  now opened
      pay:16  price(n0)    <- here

The warning is in the outermost function that holds the handle, at the call that may never come back
or else at the loop's last step back. **Whether a loop really ends isn't checked.** A loop passes if
it has a way out, whether or not real data takes it. So does an endless one that closes each handle
that it opens, or in which a handle keeps coming back to a state in which it may end.

## Following flags
With `--flags`, the checker follows what's known about each register along each path, and a branch
on a known register goes only the way that it really would. So a plugin may keep a "done" flag, have
a helper return a status code, or close two requests after testing just one. This is all that's
known:

- A number is known exactly if it's a constant or the starting 0. `==` and the signed `<` of two
  exact numbers give exactly 1 or 0. Any other comparison is unknown, and so is every result of `+`,
  `-` or `*`.
- A handle register is null at the start or after `= null`, and set once a handle is opened into it.
  Closing the handle leaves it set. That holds whichever handle is being followed.
- An export's arguments from the host, loaded values and imports' other results are unknown.
- A branch on an unknown register goes both ways. On one side that register is then exactly 0 or
  null. On the other it's set, which decides branches but not comparisons. Only that register learns
  this: earlier copies don't, nor does the caller's.
- What's known goes along with copies, helpers' arguments and helpers' results, at any depth,
  recursion included. It lasts until the register is written. A call that fails doesn't write its
  result.
- A helper's result stays tied to what it did to each handle on that path. What one call passes
  never affects another call.

Every warning, and the path that's printed for it, is on the paths that remain. A leak is still
placed where the code alone says that nothing reads the handle. A loop whose way out is known never
to be taken has none, so **the option can refuse a module that passes without it.**

A value is forgotten once the code alone shows that it can't decide another branch, as when it's
only compared with a number that's loaded, in place or by a helper. So only flags that are pending
together multiply the work. Following them has a budget as large as that for handles (below). Where
it runs out, that's reported as unchecked even if no handle is open:

    unchecked at pay:32: there are too many cases to follow for the flags (--spare-facts allows more)

## Unchecked handles
A handle is unchecked if it's stored in memory or loaded from it, if it goes to or comes from an
import that isn't in the table, or if an export is given it or returns it. So is one that may be in
too many combinations of registers. An unchecked handle keeps its module from passing. To say that
an import is harmless to a handle, give it a column that leaves the state alone.

The checker's work has a budget, which is counted in *facts*. A fact is one case of a handle at an
instruction. Each function is allowed 8 for each of its instructions, and then draws on
`--spare-facts`. If a warning says that there are too many cases to follow, raise that option.

## Time and memory
These figures were measured together, with one build, on a four-core Intel Xeon. Each is the median
of three runs against the twelve states of examples/payment.table.

| Module | Option | Time | Memory | Report |
|-|-|-|-|-|
| Ten million instructions, as 56 MB of bytecode | | 0.3 s | 110 MB | 2 MB |
| The same, as a listing of 203 MB | | 0.5 s | 110 MB | 2 MB |
| Ten million that rely on flags, as 54 MB of bytecode | `--flags` | 6.5 s | 1.3 GB | 2 MB |
| The same, as a listing of 199 MB | `--flags` | 7.5 s | 1.3 GB | 2 MB |
| One million, with no shortcut (see below) | `--spare-facts 0` | 1.3 s | 490 MB | 32 MB |
| Hostile bytecode of 82 KB, with millions of leaks | | 5.8 s | 410 MB | 310 MB |
| The same | `--flags` | 13 s | 1.7 GB | 370 MB |

`python3 test/payments.py 270000` writes the first module's listing. The arguments `236000 1 1` give
the one with flags, and `27000` gives the one of a million instructions.

### When a check is slower
A *quick pass* usually clears most exports, and only the rest need a *search*, which finds the
paths. Sometimes that shortcut can't be taken, and the whole module is searched, on one core. That
happens if:
- the module is too large for `--spare-facts`. With the default, one like the first above gets there
  at about 28 million instructions, so raise it for those;
- by the table, the calls that the module makes could lead to over 31 states;
- the code is very tangled, or with `--flags`, its flags or its warnings' paths are; or
- without `--flags`, thousands of faulty exports share long helpers, or the report is over 64 MB or
  leaves warnings out.

Without `--flags`, the report is the same either way. **With `--flags`, searching the whole module
can change the verdict,** since the facts of every export then have to fit within `--spare-facts`.
If they don't, there are unchecked warnings about "too many cases", and violations may be missing. A
bad module still never passes, and more spare facts bring the report back: the large module above
has enough with 40000000. So these can alter a verdict:
- states that the module never comes to, if its calls could lead to them and they make over 31;
- harmless code that has the whole module searched, or that takes the last of the spare facts; and
- `--full` or `--steps`, if the helpers that they add to the paths don't fit in the budget.

Other unused states change nothing, and nor does a call that just passes a handle twice.

### Hostile code
**Limit a plugin's size, or the checker's memory.** The budget and the limit on warnings bound the
time and the memory, but no bound is proved, and the hostile module above isn't the worst. Others of
up to 300 KB have taken longer, and have used 1 GB, or 2.2 GB with `--flags`.

A larger module is allowed more. Each half million instructions adds as much as the default
`--spare-facts`, even as dead code, which takes one byte for each. With `--flags`, a hostile module
of 1.1 MB has taken 4 GB. A larger table allows more too: about 50 MB for each state, and more time
for each `-` in it. A report grows with `--steps`, and long names can take it to 4 GB.

## What's proved, and what's only tested
**It isn't proved from end to end that a passing module is safe in every real run.** Parts of that
are proved for every input, and the rest is tested. The proofs start from the table and the module
as they were read. It's only tested that they're read correctly, and that a correct module passes.

### The verdict and the report
- It's proved that `check` exits with 0, apart from `--help`, only if the quick pass clears every
  export, or a search of the whole module finds nothing.
- It's proved that sharing the work among the cores loses no export and no warning.
- It's proved that each problem that a search finds has a warning, unless there are 100,000 already
  and they're marked as having more. If it finds a violation, at least one warning is a violation.
- It's only tested that each call that leads into a helper's problem is on the path of a warning,
  and that the warnings are printed, with a last line that says if there are more.

### The input
- It's proved that no bytes can crash the loading of bytecode, short of using up memory. No other
  crash is ruled out by a proof. So it's only tested that there's none in reading a table or a
  listing, in going on after the faster of two readers has refused a module, or in reading
  instructions again for `--flags` or for a report.
- It's proved that packing the checker's short form of an instruction loses nothing. It's only
  tested that each instruction gets the right short form, and that it's found again.
- It's proved that if a large table's unused states are dropped, each row and cell that's left says
  what it did before. It's only tested that just the unused ones are dropped.
- It's proved that an import goes by the table if that has a column of its name, and that any other
  is taken never to fail just if its name is one of those given. It's only tested that
  `--never-fails` is split into the right names, and that `--flags` keeps to them.

### Following handles
- It's proved that writing a register, or passing any number of arguments, changes the set of
  registers that hold a handle in exactly the right way. A handle register counts as still in use
  just if some path in its function reads it before writing it.
- It's proved that the quick pass only clears a function once it has covered every case of every
  handle and null in it, and has met no problem, given a summary of what each of its calls can do.
  For a simple export, that leaves out a handle that leaks or is stuck in the export's own loops,
  which is only tested.
- It's proved that in those summaries, a call in the table does just what its column says to the
  handle that it's passed. Any other import can always return, can fail unless it's taken never to,
  and is a problem for a handle that goes to it or comes from it.
- The rest of the quick pass is only tested. That includes that `open` starts a handle in the right
  state, that a caller's other handles are followed past a call in the table, that each function is
  given the right code and summaries, that recursion is followed until it settles, that a helper's
  own problems reach all of its callers, and that stuck handles are found.
- It's proved that a search of the whole module starts at every export, notes all that each
  instruction can do by the checker's rules, and follows each call by every way out of its helper.
  If it leaves a case out, it reports something as unchecked. It's only tested that this happens
  just when the budget runs out, and that those rules cover real runs, with a real call stack.
- It's proved that each handle that such a search finds to be stuck is reported. It's only tested
  that it finds them all, and no others.
- A search of just some exports shares the proof for each instruction. It's only tested that it
  finds all that a whole search would, but a slip there can't pass a module.

### Following flags
- It's proved that whatever the registers really hold, what's known of them stays true across an
  instruction, across a branch, and when values are forgotten. A side of a branch is only ruled out
  if no data can take it, and a branch on a known register goes only its real way.
- It's proved that the quick pass can't pass a module whose flags weren't followed to the end, and
  that a whole search that comes to such a place reports something as unchecked.
- It's only tested that the checker applies those rules at every step and call, knows as much as
  this page says, forgets only what can't decide a branch, marks each place where it gave up, and
  gives the quick pass those same paths.

### The printed paths
- On every run, each path is checked before it's printed. Each step has to lead to the next by an
  edge of the code, the last has to be at the warning, and none may be the failure of an import that
  never fails. Otherwise the whole module is searched, and if that path is wrong too, the run breaks
  off with no verdict.
- It's only tested that a return goes back to the very call that it came from, that a helper which
  the path doesn't enter can really return or fail as shown, that the handle breaks the protocol at
  the end, and that the path agrees with the flags.

### How the rest is tested
The tests draw random tables and modules, with up to eight functions, six handle parameters and 70
states, and compare the checker with two simple models.
- The first is an interpreter with a real call stack, which is run with and without `--flags` and
  `--never-fails`. Whatever goes wrong in it, on a path that it has time to try, has to have a
  warning, and it has to be able to take each warning's path and meet that problem there. It can't
  see the end of a recursion, so handles that are stuck in those are left to the second model and to
  examples.
- The second is a slow checker, whose report has to be the same byte for byte, even where the budget
  runs out. It doesn't follow flags, so with `--flags` a report is compared with that of a whole
  search, and with the slow checker's if no branch is ever known.

Each form of module has a fast reader and a simple one, and the tests expect them to agree, even on
damaged modules. Examples test the tables, the wording and the exit codes. The scripts in test/
check the answers and the cost on modules of up to ten million instructions, on calls 100,000 deep,
and on hostile code.

## More to read
[NOTES.md](NOTES.md) has the rules that always hold, and the finer points of which warnings are
printed. [DESIGN.md](DESIGN.md) explains the code to someone who's going to change it.
