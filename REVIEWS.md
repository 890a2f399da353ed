# Reviews

## 2027-01-08, at 1f8e783
There are two bugs. Neither passes a bad module, and I found nothing that does, apart from the gaps
that are listed for the owner.

### What I tried
- 210,000 random tables and modules against a checker of my own, with and without `--flags` and
  `--never-fails`. The kinds and places of the warnings agreed (for stuck handles, the function).
  Each report was also the same with 32 unused states added, which has the whole module searched.
- 4,700 modules of up to a few thousand functions, in both forms, 72,000 with a tiny
  `--spare-facts`, and 150,000 damaged or oddly spaced files. Nothing crashed or disagreed.
- Ten million instructions, calls 100,000 deep, large recursions, and many status codes.
- Odd values of each option, CR LF, byte-order marks, a link, a full disk, piping the program into
  itself, and a module that's cut short, replaced or removed during a check.

### Bug 1: with `--flags`, one harmless call or some unused states change the verdict
This Python writes a correct module of 82,000 instructions:

    print("import open() -> handle\nimport abandon(h0)")
    for e in range(2000):
        print(f"export pay{e}()")
        for i in range(8): print(f"h{i} = open()")
        for i in range(6): print(f"n9 = load n9\nif n9 goto a{i}\nn{i} = 1\na{i}:")
        for i in range(6): print(f"if n{i} goto b{i}\nb{i}:")
        for i in range(8): print(f"abandon(h{i})")
        print("return")

`check examples/payment.table MODULE --flags` passes it. Now either add 20 rows such as
`p1 no - - - - - - - - - - -` to the table, for 32 states, or append this code, which passes too
when it's checked alone with the same imports:

    function five(h0, h1, h2, h3, h4)
      return
    export extra()
      h0 = open()
      five(h0, h1, h1, h1, h1)
      abandon(h0)
      return

- **The right answer:** it still passes. README.md ("Speed") says that either change has the whole
  module searched and that "the report is the same". It adds that with `--flags` "only the suspects'
  facts have to fit within `--spare-facts`", and here there are no suspects. NOTES.md says that a
  handle that's passed twice among five is still checked.
- **What it did:** `not passed: 0 violations, 1,816 unchecked`, with exit code 3, after either
  change. With 31 states, or without `--flags`, it passes.
- **It loses real warnings too.** README.md's own module, from `test/payments.py 236000 1 1`, has
  1,159 violations and 356 unchecked with `--flags`. After either change it has 963 violations and
  38,356 unchecked. With the appended code, `--spare-facts 40000000` brings the first report back.

### Bug 2 (minor): of two bad calls inside a helper, only one has a warning
With examples/request.table:

    import open() -> handle
    import abandon(h0)
    function drop(h0)
      abandon(h0)
      return
    function settle(h0, n0)
      abandon(h0)
      if n0 goto other
      drop(h0)
      return
    other:
      drop(h0)
      return
    export pay(n0)
      h0 = open()
      settle(h0, n0)
      return

- **The right answer:** two double finishes, by the calls on lines 9 and 12. NOTES.md says "Each
  call that leads a handle into a helper's problem has a warning", and README.md says "a warning of
  its own". There are two if `settle` is the export and opens the handle itself.
- **What it did:** `failed: 1 violation, 0 unchecked`, with or without `--flags`. Line 12 is nowhere
  in the report.

### Gaps, for the owner to decide
- **A tiny hostile module takes 3.4 GB with `--flags`.** README.md says that the worst flags that
  have been tried take 1 GB, so a machine that's sized by that could run out. The module below is
  315 bytes as bytecode, and ends as unchecked in 2 to 6 s. With 500,000 lines of `fail` appended
  (500 KB as bytecode), it takes 6.9 GB.

      names = lambda first: ", ".join(f"n{i}" for i in range(first, 30))
      call = f"f({names(1)}, n40)"
      print(f"export e()\nf({names(0)})\nreturn\nfunction f({names(0)})")
      print(f"n40 = load n40\nif n40 goto a\n{call}\na:\n{call}")
      for i in range(30): print(f"if n{i} goto b{i}\nb{i}:\nn50 = 1")
      print("return")

- **Ordinary status codes can use up the default budget of `--flags`.** Take 20,000 correct exports,
  each of which makes five calls of a helper with 40 codes, and compares each code with 0. That
  gives 10,150 unchecked. It passes with 10 codes, or without `--flags`. So it goes too for 50,000
  exports that each pass their own constant to a helper that compares it with 100 thresholds.
- **A request can stay open forever in a module that passes,** if its loop has a way out that no
  data takes. `n0 = 1`, `top:`, `if n0 goto top` passes without `--flags`. With `n1 = 1`, `top:`,
  `n0 = n1 * n1`, `if n0 goto top`, it passes with the option too. README.md says so.
- **A listing that's cut short between two functions can pass,** since nothing marks its end.
  Bytecode that's cut anywhere is refused, so it's safer to check the bytecode that will run.
- **`--never-fails` says nothing when a name has no effect.** That's so for `validate`, which the
  table marks `!` (the open question in NOTES.md), and for `log` in `"now, log"`, because of the
  space. The warnings stay, so it errs on the safe side.
