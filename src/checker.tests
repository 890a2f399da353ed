// Compares the tuned checker's reports with the plain one's.
import random { Rng }
import ./binary
import ./generator { cyclic_table, random_listing, random_table, random_tangle }
import ./growth
import ./listing
import ./plain/checker { plain_report }
import ./protocol
import ./samples { flagged_subject, listing_of, outline_of, request_table }

fn expected(rules: Str, module: [u8], settings: Settings) -> Text {
  plain_report(rules, module, settings.detail == :full, settings.max_steps, settings.spare_facts)
}

fn tuned(rules: Str, module: [u8], settings: Settings) -> Text {
  tuned_report(Subject(protocol.parse(rules), outline_of(module)), module, settings)
}

fn tuned_report(subject: Subject, module: [u8], settings: Settings) -> Text {
  var text = ""
  _ = check(subject, :memory(copy module), settings, bytes => text.add(bytes.utf8_lossy()))
  text
}

// This never falls back on a whole search, and puts as few suspects together as it can.
fn guided(rules: Str, module: [u8], settings: Settings) -> Text {
  guided_report(Subject(protocol.parse(rules), outline_of(module)), module, settings)
}

fn guided_report(subject: Subject, module: [u8], settings: Settings) -> Text {
  flat = flat_form(subject, settings.spare_facts)
  screened = find_suspects(subject, flat, settings.spare_facts)
  held = search_in_shares(subject, :memory(copy module), settings, screened, share_size: 1)
  entries = held else fail TooLong {}
  entries.map(entry => entry.text).join("") + report.conclusion(entries.map(entry => entry.warning))
}

fn random_settings(edit rng: Rng, spare_facts: Size) -> Settings {
  detail: paths.Detail = if rng.chance(0.5) { :full } else { :short }
  Settings { detail, max_steps: if rng.chance(0.8) { 100 } else { 3 }, spare_facts }
}

fn either_form(edit rng: Rng, text: Str) -> List<u8> {
  if rng.chance(0.5) { copy text.bytes } else { binary.encode(listing.parse(text).module) }
}

test "a guided search gives the plain report" (seed: u64) {
  var rng = random.new(seed)
  for _ in 0..5 {
    rules = random_table(edit rng)
    module = either_form(edit rng, random_listing(edit rng))
    settings = random_settings(edit rng, 1_000_000)
    expect guided(rules, module, settings) == expected(rules, module, settings)
  }
}

test "a guided search gives the plain report if good exports lead into cycles first" (seed: u64) {
  var rng = random.new(seed)
  for _ in 0..3 {
    module = either_form(edit rng, random_tangle(edit rng))
    settings = random_settings(edit rng, 1_000_000)
    expect guided(cyclic_table, module, settings) == expected(cyclic_table, module, settings)
  }
}

test "a guided search gives the plain report if loops and recursions have no way out" (seed: u64) {
  var rng = random.new(seed)
  for _ in 0..10 {
    rules = generator.random_idling_table(edit rng)
    module = either_form(edit rng, generator.random_loops(edit rng))
    settings = random_settings(edit rng, 1_000_000)
    expect guided(rules, module, settings) == expected(rules, module, settings)

    starved = Settings { ..settings, spare_facts: rng.below(4) }
    expect tuned(rules, module, starved) == expected(rules, module, starved)
  }
}

test "a guided search gives the plain report if helpers pass a handle on by many calls" (
  seed: u64,
) {
  var rng = random.new(seed)
  for _ in 0..10 {
    module = either_form(edit rng, generator.random_relay(edit rng))
    settings = random_settings(edit rng, 1_000_000)
    expect guided(request_table, module, settings) == expected(request_table, module, settings)
  }
}

test "wide tables and modules get the plain report, whether or not they're screened" (seed: u64) {
  var rng = random.new(seed)
  for _ in 0..5 {
    rules = random_table(edit rng, :wide)
    module = either_form(edit rng, random_listing(edit rng, :wide))
    settings = random_settings(edit rng, 1_000_000)
    expect tuned(rules, module, settings) == expected(rules, module, settings)
  }
}

test "modules that are one edit away from correct get the plain report" (seed: u64) {
  set_time_limit(120s)
  var rng = random.new(seed)
  family = growth.grow(edit rng, 60)
  for variant in family.variants.last_items(10) {
    module = either_form(edit rng, variant.module)
    settings = random_settings(edit rng, if rng.chance(0.2) { rng.below(100) } else { 1_000_000 })
    expect tuned(family.rules, module, settings) == expected(family.rules, module, settings)
  }
}

test "a small budget runs out just where the plain checker's does" (seed: u64) {
  var rng = random.new(seed)
  module = random_tangle(edit rng)
  settings = random_settings(edit rng, rng.below(1 << rng.below(11)))
  expect tuned(cyclic_table, module, settings) == expected(cyclic_table, module, settings)
}

const usual = Settings { detail: :short, max_steps: 100, spare_facts: 1_000_000 }

test "a table can have more states than the screen has lanes" {
  spare_states = List.filled_by(each(26, 27), state => "s{state} no - - - - -\n").join("")
  rules = request_table.replace("\nopened ", "\n{spare_states}opened ")
  module = listing_of("export a();h0 = open();abandon(h0);abandon(h0);return")
  expect tuned(rules, module, usual) == expected(rules, module, usual)
}

test "a suspect's other handle isn't stuck if a helper that's skipped can close it" {
  body = each("drop(h0)", "n0 = amount(h0)")
  helpers =
    "function f(h0);if n0 goto on;{body};a:;goto a;on:;return;function drop(h0);abandon(h0);return"
  module = listing_of("export a();h1 = open();h0 = open();a:;f(h0);goto a;{helpers}")
  text = guided(request_table, module, usual)
  expect text.contains("stuck at a:5") == (body != "drop(h0)")
  expect text == expected(request_table, module, usual)
}

test "a helper with many parameters can be lent a handle in one of them, or in two" {
  helper = "function f(h0, h1, h2, h3, h4);abandon(h4);unless h2 goto on;abandon(h2);on:;return"
  module = listing_of(
    "export a();h0 = open();f(h1, h1, {each("h0", "h1")}, h1, h0);finish(h0);return;{helper}"
  )
  expect guided(request_table, module, usual) == expected(request_table, module, usual)
}

test "a whole search takes over if ties between exits go deeper than searches may nest" {
  var code = "export a();h0 = open();f0(h0);return;function f300(h0);log(n0);return"
  for level in 0..300 {
    code.add(";function f{level}(h0);f{level + 1}(h0) catch no;return;no:;fail")
  }

  module = listing_of(code)
  expect guided(request_table, module, usual) fails TooHard {}
  expect tuned(request_table, module, usual) == expected(request_table, module, usual)
}

test "every warning is kept, in order, when the suspects fill several batches and shares" {
  bodies = ["abandon(h0)", "n0 = amount(h0)", "keep(h0)", "drop(h0);drop(h0)", "drop(h0)"]
  code = List.filled_by(1100, id => "export e{id}();h0 = open();{bodies[id % 5]};return;").join("")
  module = listing_of("{code}function drop(h0);abandon(h0);return")
  text = tuned(request_table, module, usual)
  expect text.ends_with("failed: 440 violations, 220 unchecked\n")
  expect text == expected(request_table, module, usual)
  expect text == guided(request_table, module, usual)
}

test "a name or an instruction of over 200 characters loses its middle" {
  name = "first_{"x".repeat(each(180, 187, 188, 189, 190, 191, 1000))}_end"
  text =
    listing_of("export a();h0 = open();{name}(h0);return;function {name}(h0);finish(h0);return")
  module = if each(true, false) {
    copy text.bytes
  } else {
    binary.encode(listing.parse(text).module)
  }

  written = tuned(request_table, module, usual)
  expect written == expected(request_table, module, usual)
  expect written.contains("out of order at {name}") == (name.size <= 200)
  expect written.contains("{name}(h0)") == (name.size + 4 <= 200)
  expect written.contains("  first_x") and written.contains("x_end(h0)")
}

fn whole_report(subject: Subject, module: [u8], settings: Settings) -> Text {
  var text = ""
  _ = check_whole(subject, :memory(copy module), settings, bytes => text.add(bytes.utf8_lossy()))
  text
}

test "with flags, a guided search gives the report of a whole one" (seed: u64) {
  // Very rarely, scouting many cycles of variants takes more effort than a whole search.
  expect compare_searches(seed) <= 1
}

test "a scout doesn't count what was spent before it as its own effort" {
  expect compare_searches(18369198500815757868) == 0
}

test "a guided search gives way to a whole one if its scouts nest too deeply" {
  expect compare_searches(270582939695) == 1
}

// Returns how many of its modules were too hard to guide.
fn compare_searches(seed: u64) -> Int {
  var rng = random.new(seed), too_hard = 0
  for _ in 0..20 {
    (rules, text) = generator.random_flagged(edit rng)
    module = either_form(edit rng, text)
    settings = random_settings(edit rng, 10_000_000)
    subject = flagged_subject(rules, module, settings.spare_facts)
    written = guided_report(subject, module, settings) catch _ {
      too_hard += 1
      continue
    }

    expect written == whole_report(subject, module, settings)
  }

  too_hard
}

test "a guided search gives the plain report if good exports enter cycles of variants" (seed: u64) {
  var rng = random.new(seed)
  for _ in 0..5 {
    // Each branch goes both ways, as it does without flags.
    module = random_tangle(edit rng).replace("if n0", "n0 = load n0\nif n0")
    settings = random_settings(edit rng, 1_000_000)
    expect guided_report(flagged_subject(cyclic_table, module, 1_000_000), module, settings)
      == expected(cyclic_table, module, settings)
  }
}

test "following flags changes nothing if no branch is ever known" (seed: u64) {
  var rng = random.new(seed)
  for _ in 0..10 {
    (rules, text) = generator.random_flagged(edit rng)
    lines = text.lines().map(line => if line.cut_text(" goto ").1 is some(label) {
      "n9 = load n9\nif n9 goto {label}"
    } else {
      "{line}"
    })

    module = lines.join("\n")
    settings = random_settings(edit rng, 1_000_000)
    expect whole_report(flagged_subject(rules, module, 1_000_000), module, settings)
      == expected(rules, module, settings)
  }
}

test "with flags, a guided search keeps to a budget" {
  // The copies are only tested, so the flat module never reads them.
  scatter = List.filled_by(
    12,
    at => "n0 = load n0;if n0 goto a{at};h{at + 1} = h0;goto b{at};a{at}:;h{at + 1} = h13;b{at}:",
  )
  tests = List.filled_by(12, at => "if h{at + 1} goto c{at};c{at}:")
  module = listing_of(
    "export a();h0 = open();h13 = open();{(scatter + tests).join(";")};abandon(h13);return"
  )
  settings = Settings { ..usual, spare_facts: 100 }
  subject = flagged_subject(request_table, module, 100)
  expect guided_report(subject, module, settings) fails TooHard {}
  expect whole_report(subject, module, settings).contains("too many cases to follow for the handle")
  expect guided_report(subject, module, usual) == whole_report(subject, module, usual)
}

test "with --never-fails, the report is the plain one, or with flags that of a whole search" (
  seed: u64,
) {
  var rng = random.new(seed)
  for _ in 0..10 {
    hosted = generator.random_hosted(edit rng)
    module = either_form(edit rng, hosted.text)
    settings = random_settings(edit rng, 10_000_000)
    Settings { detail, max_steps, spare_facts, max_warnings: _ } = settings
    plain = plain_report(
      hosted.rules,
      module,
      detail == :full,
      max_steps,
      spare_facts,
      hosted.never_fails,
    )
    expect tuned_report(hosted.subject(module, follows_flags: false), module, settings) == plain

    flagged = hosted.subject(module, follows_flags: true)
    expect tuned_report(flagged, module, settings) == whole_report(flagged, module, settings)
  }
}

// Splits a report into its warnings and its last line.
fn parts_of(text: Str) -> (List<Text>, Text) {
  var parts = text.split_text("\n\n").map(part => "{part}")
  last = parts.pop() else panic("a report has a last line")
  (parts, last)
}

test "a report with too many warnings has some of them, in order, and says so" (seed: u64) {
  var rng = random.new(seed)
  for round in 0..10 {
    (rules, module) = if round % 2 == 0 {
      generator.random_flagged(edit rng)
    } else {
      ("{request_table}", generator.random_relay(edit rng))
    }

    settings = Settings { ..random_settings(edit rng, 1_000_000), max_warnings: rng.between(1, 8) }
    whole = expected(rules, module, settings)
    written = tuned(rules, module, settings)
    (all, verdict) = parts_of(whole)
    if all.size <= settings.max_warnings {
      expect written == whole
      continue
    }

    (shown, last) = parts_of(written)
    expect shown.size == settings.max_warnings and samples.is_subsequence(shown, all)
    unchecked = shown.count(warning => warning.starts_with("unchecked"))
    counts =
      "{(shown.size - unchecked).with_noun("violation", "violations")}, {unchecked} unchecked"
    expect last == "{verdict.cut(':').0}: {counts}, and more not shown\n"
  }
}

test "with flags, the same warnings are left out whether or not all of it is searched" (seed: u64) {
  var rng = random.new(seed)
  for _ in 0..10 {
    (rules, module) = generator.random_flagged(edit rng)
    settings = Settings { ..random_settings(edit rng, 10_000_000), max_warnings: rng.between(1, 4) }
    subject = flagged_subject(rules, module, settings.spare_facts)
    expect tuned_report(subject, module, settings) == whole_report(subject, module, settings)
  }
}
