# Reviews

## 2027-01-08, at 1f8e783
There are two bugs. Neither passes a bad module, and I found nothing that does, apart from the gaps
that are listed for the owner.

### What I tried
- 210,000 random tables and modules against a checker of my own, with and without `--flags` and
  `--never-fails`. The kinds and places of the warnings agreed (for stuck handles, the function).
  Each report was also the same with 32 unused states added, which has the whole module searched.
- 4,700 modules of up to a few thousand functions, in both forms, 72,000 with a tiny
  `--spare-facts`, and 150,000 damaged or oddly spaced files. Nothing crashed or disagreed.
- Ten million instructions, calls 100,000 deep, large recursions, and many status codes.
- Odd values of each option, CR LF, byte-order marks, a link, a full disk, piping the program into
  itself, and a module that's cut short, replaced or removed during a check.

### Bug 1: with `--flags`, one harmless call or some unused states change the verdict
This Python writes a correct module of 82,000 instructions:

    print("import open() -> handle\nimport abandon(h0)")
    for e in range(2000):
        print(f"export pay{e}()")
        for i in range(8): print(f"h{i} = open()")
        for i in range(6): print(f"n9 = load n9\nif n9 goto a{i}\nn{i} = 1\na{i}:")
        for i in range(6): print(f"if n{i} goto b{i}\nb{i}:")
        for i in range(8): print(f"abandon(h{i})")
        print("return")

`check examples/payment.table MODULE --flags` passes it. Now either add 20 rows such as
`p1 no - - - - - - - - - - -` to the table, for 32 states, or append this code, which passes too
when it's checked alone with the same imports:

    function five(h0, h1, h2, h3, h4)
      return
    export extra()
      h0 = open()
      five(h0, h1, h1, h1, h1)
      abandon(h0)
      return

- **The right answer:** it still passes. README.md ("Speed") says that either change has the whole
  module searched and that "the report is the same". It adds that with `--flags` "only the suspects'
  facts have to fit within `--spare-facts`", and here there are no suspects. NOTES.md says that a
  handle that's passed twice among five is still checked.
- **What it did:** `not passed: 0 violations, 1,816 unchecked`, with exit code 3, after either
  change. With 31 states, or without `--flags`, it passes.
- **It loses real warnings too.** README.md's own module, from `test/payments.py 236000 1 1`, has
  1,159 violations and 356 unchecked with `--flags`. After either change it has 963 violations and
  38,356 unchecked. With the appended code, `--spare-facts 40000000` brings the first report back.

### Bug 2 (minor): of two bad calls inside a helper, only one has a warning
With examples/request.table:

    import open() -> handle
    import abandon(h0)
    function drop(h0)
      abandon(h0)
      return
    function settle(h0, n0)
      abandon(h0)
      if n0 goto other
      drop(h0)
      return
    other:
      drop(h0)
      return
    export pay(n0)
      h0 = open()
      settle(h0, n0)
      return

- **The right answer:** two double finishes, by the calls on lines 9 and 12. NOTES.md says "Each
  call that leads a handle into a helper's problem has a warning", and README.md says "a warning of
  its own". There are two if `settle` is the export and opens the handle itself.
- **What it did:** `failed: 1 violation, 0 unchecked`, with or without `--flags`. Line 12 is nowhere
  in the report.

### Gaps, for the owner to decide
- **A tiny hostile module takes 3.4 GB with `--flags`.** README.md says that the worst flags that
  have been tried take 1 GB, so a machine that's sized by that could run out. The module below is
  315 bytes as bytecode, and ends as unchecked in 2 to 6 s. With 500,000 lines of `fail` appended
  (500 KB as bytecode), it takes 6.9 GB.

      names = lambda first: ", ".join(f"n{i}" for i in range(first, 30))
      call = f"f({names(1)}, n40)"
      print(f"export e()\nf({names(0)})\nreturn\nfunction f({names(0)})")
      print(f"n40 = load n40\nif n40 goto a\n{call}\na:\n{call}")
      for i in range(30): print(f"if n{i} goto b{i}\nb{i}:\nn50 = 1")
      print("return")

- **Ordinary status codes can use up the default budget of `--flags`.** Take 20,000 correct exports,
  each of which makes five calls of a helper with 40 codes, and compares each code with 0. That
  gives 10,150 unchecked. It passes with 10 codes, or without `--flags`. So it goes too for 50,000
  exports that each pass their own constant to a helper that compares it with 100 thresholds.
- **A request can stay open forever in a module that passes,** if its loop has a way out that no
  data takes. `n0 = 1`, `top:`, `if n0 goto top` passes without `--flags`. With `n1 = 1`, `top:`,
  `n0 = n1 * n1`, `if n0 goto top`, it passes with the option too. README.md says so.
- **A listing that's cut short between two functions can pass,** since nothing marks its end.
  Bytecode that's cut anywhere is refused, so it's safer to check the bytecode that will run.
- **`--never-fails` says nothing when a name has no effect.** That's so for `validate`, which the
  table marks `!` (the open question in NOTES.md), and for `log` in `"now, log"`, because of the
  space. The warnings stay, so it errs on the safe side.

## 2027-01-08, a second review, at f9dfbb1
There are two more bugs, and neither passes a bad module. The code hasn't changed, so bugs 1 and 2
are still open.

### What I tried
- The printed paths of 43,000 random modules, replayed in an interpreter of my own: 520,000
  warnings, with and without `--flags` and `--never-fails`. Each path followed real edges and
  returns, kept to the flags, and ended with the handle and state that it named. Short paths,
  `--steps` and both forms agreed with `--full`.
- 21,000 modules rewritten to cross the readers' limits: high registers, over 60 handle parameters,
  jumps past instruction 16,383, long names, names like keywords, and 64-bit constants. The kinds
  and places of the warnings stayed, and `list` and then `assemble` gave the same bytes.
- Two million functions, a dispatcher of 200,000 cases, deeply nested loops, long recursions, and
  README.md's large module with a typo, cut short, or against tables that it doesn't suit.
- Odd tables, swapped arguments, a module given twice over, and modules with very many warnings.

### Bug 3: a small hostile module takes minutes, or over 12 GB, with no options
This Python writes a module of 2,600 instructions, which is 10 KB as bytecode:

    bits, calls = 8, 500
    steps = "validate screen authorize hold release capture amount annotate finish abandon".split()
    print("import open() -> handle")
    for s in steps: print(f"import {s}(h0)")
    print("function f(h0)\nn0 = load n0\nif n0 goto top\nreturn\ntop:")
    for s in steps: print(f"n0 = load n0\nif n0 goto {s}\n{s}(h0) catch top\n{s}:")
    print("goto top\nexport pay()")
    for i in range(2 ** bits):
        print(f"n0 = load n0\nif n0 goto a{i}\nh0 = open()")
        for b in range(bits):
            if i >> b & 1: print(f"h{b + 1} = h0")
        print(f"goto work\na{i}:")
    print("return\nwork:\n" + "f(h0)\n" * calls)
    for b in range(bits): print(f"if h{b + 1} goto end")
    print("end:\nabandon(h0)\nreturn")

Assemble it, and run `check examples/payment.table MODULE | tail -1`. **Don't save the report.**

- **The right answer:** it's refused within seconds, and in about 1 GB. README.md ("Unchecked
  handles") says that the budget limits time and memory "even on hostile code", and gives 10 s or
  1 GB as the worst for a small module and twelve states. Rule 5 of NOTES.md says that a module
  takes only seconds, "however often its helpers are called".
- **What it did:** it took 190 s (160 s to /dev/null) and 1.6 GB, and wrote a report of 47 GB, with
  11,392,000 violations. The budget never ran out.
- **With `bits, calls = 10, 2000`** (43 KB), it had reached 12 GB after 30 s and printed nothing,
  so I stopped it.

### Bug 4: with `--flags`, values that can't decide a branch still use up the budget
This correct module has 123 instructions. It picks 20 limits, and compares a loaded value with each:

    print("function get() -> number\nn0 = load n0\nreturn n0\nexport pay()")
    for i in range(20): print(f"n40 = load n40\nif n40 goto a{i}\nn{i} = 100\na{i}:")
    for i in range(20): print(f"n40 = get()\nn41 = n40 < n{i}\nif n41 goto b{i}\nb{i}:")
    print("return")

- **The right answer:** `check examples/request.table MODULE --flags` passes it. The code alone
  shows that `get` returns an unknown, so each comparison is unknown, whatever its limit. NOTES.md
  says "A value that can no longer decide a branch, judged from the code alone, doesn't multiply the
  work", and README.md says that it's forgotten. With `load n40` in place of `get()`, the module
  passes at once.
- **What it did:** `not passed: 0 violations, 1 unchecked`, with exit code 3, in 1 s and 360 MB.

### Gaps, for the owner to decide
- **A module can pass that was never correct at any moment,** if its author can write to it through
  a memory mapping, which needn't change the file's time. I took a listing of 300,000 exports, and
  moved one leak from the last to the first during the check. It passed in 30 runs of 40. NOTES.md
  says to check a copy that the author can't write to, but README.md doesn't.
- **With `--flags`, 16 optional requests are too many.** A correct export that may open each of h0
  to h15, and then abandons those that are set, gets 17 unchecked. It passes with 15, or without the
  option. README.md does say that flags which are pending together multiply the work.
- **One `!` in the table can take the large module from 0.1 GB to 6 GB.** With `abandon!`, the
  module from `test/payments.py 270000` takes 29 s, and has a report of 2.3 GB. README.md says that
  a long report has the whole module searched. Nothing limits the number of warnings.
- **"Which became ... at" can name an earlier change than the last.** With examples/payment.table,
  lend an authorized request to a helper that calls `hold`, `release` and `finish`. The heading
  names the `authorize`. With those calls in the export, it names the `release`. The path is right.
- **A lone CR doesn't end a comment.** A listing with `abandon(h0) # done`, a CR and `abandon(h0)`
  passes. That matters only if some other assembler takes the CR as a line's end, so again it's
  safer to check the bytecode that will run.
