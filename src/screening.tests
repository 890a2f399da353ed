import random
import ./flattening
import ./generator { cyclic_table, random_export, random_listing, random_table, random_tangle }
import ./growth
import ./samples { outline_of, subject_of }
import ./search
import ./protocol

fn suspects_in(code: Str) -> List<List<FunctionId>> {
  screen(subject_of(code), 1000, each(1, 256)).suspects
}

test "suspects are listed together just if they meet trouble in the same helper" {
  twice = "h0 = open();outer(h0);outer(h0);return"
  once = "h0 = open();outer(h0);return"
  leaky = "h0 = open();log(n0);outer(h0);return"
  helpers = "function outer(h0);drop(h0);return;function drop(h0);abandon(h0);return"
  expect suspects_in(
    "export a();{twice};export b();{once};export c();{leaky};export d();{twice};{helpers}"
  ) == [[0, 3], [2]]
}

test "trouble is found at any depth of recursion" {
  even = "function even(h0, n0);if n0 goto more;abandon(h0);return;more:;odd(h0, n0);return"
  start = "export a();h0 = open();even(h0, n0);return;{even};function odd(h0, n0);even(h0, n0)"
  expect suspects_in("{start};return") == []
  expect suspects_in("{start};abandon(h0);return") == [[0]]
}

test "there's a suspect just if the search finds a problem" (seed: u64) {
  var rng = random.new(seed)
  for _ in 0..10 {
    subject = Subject(protocol.parse(random_table(edit rng)), outline_of(random_listing(edit rng)))
    expect screen(subject, 1_000_000).suspects.is_empty()
      == search.analyze(subject).findings.is_empty()
  }
}

test "the screen agrees with the search where loops and recursions have no way out" (seed: u64) {
  var rng = random.new(seed)
  for _ in 0..30 {
    rules = protocol.parse(generator.random_idling_table(edit rng))
    subject = Subject(rules, outline_of(generator.random_loops(edit rng)))
    expect screen(subject, 1_000_000, batch_size: rng.between(1, 3)).suspects.is_empty()
      == search.analyze(subject).findings.is_empty()
  }
}

test "the screen agrees with the search on imports that never fail, with flags or not" (seed: u64) {
  var rng = random.new(seed)
  for round in 0..30 {
    hosted = generator.random_hosted(edit rng)
    subject = hosted.subject(hosted.text, follows_flags: round % 2 == 0)
    flat = if subject.follows_flags() { flattening.flatten(subject, 1 << 30) } else { subject }
    screened = screen(flat, 1 << 30) catch _ {
      expect samples.is_very_tangled(subject, flat)
      continue
    }

    expect screened.suspects.is_empty() == search.analyze(subject).findings.is_empty()
  }
}

test "the suspects are just the exports in which the plain search finds a problem" (seed: u64) {
  set_time_limit(120s)
  var rng = random.new(seed)
  family = growth.grow(edit rng, 100)
  rules = protocol.parse(family.rules)
  for variant in family.variants {
    subject = Subject(rules, outline_of(variant.module))
    screened = screen(subject, 1_000_000, batch_size: rng.between(1, 3)) catch _ {
      expect family.is_hard
      continue
    }

    expect screened.suspects.flatten().sorted() == variant.bad_exports
  }
}

fn expect_budget_is_enough(rules: Str, module: Str) {
  subject = Subject(protocol.parse(rules), outline_of(module))
  least = List.filled_by(4096, spare => spare).partition_point(spare => {
    _ = screen(subject, spare, batch_size: 1) catch _ { return true }
    false
  })

  findings = search.analyze(subject, least).findings
  expect findings.all(finding => finding.problem != :unchecked(:over_budget))
}

test "the search stays within the least budget that the screen accepts" (seed: u64) {
  var rng = random.new(seed)
  for _ in 0..10 {
    expect_budget_is_enough(random_table(edit rng), random_listing(edit rng))
  }

  expect_budget_is_enough(cyclic_table, random_listing(edit rng, :wide))
  expect_budget_is_enough(cyclic_table, random_tangle(edit rng))
  expect_budget_is_enough(cyclic_table, random_export(edit rng))
}

test "the screen gives up on a handle that's passed twice among five too deeply" {
  depth = each(31, 32)
  parameters = "h0, h1, h2, h3, h4"
  var code = "export a();h0 = open();f1(h0, h0, h0, h0, h0);abandon(h0);return"
  for level in 1..depth {
    code.add(";function f{level}({parameters});f{level + 1}({parameters});return")
  }

  code.add(";function f{depth}({parameters});return")
  if depth < max_rounds {
    expect suspects_in(code) == []
  } else {
    expect suspects_in(code) fails TooHard {}
  }
}

const halting_helpers = """
  function require();if n0 goto a;return;a:;goto a
  function die(h0);abandon(h0);a:;goto a
  """

fn is_skimmed(body: Str) -> Bool {
  subject = subject_of("export a();{body};return;{halting_helpers}")
  screened = screen(subject, 1000)
  recent = Summaries(screened.summaries.end())
  var skimmer = Skimmer(), calls = List<Call>()
  skimmer.clear(screened.job_for(0, recent), Digests(screened.summaries), edit calls) is not none
}

test is_skimmed {
  "h7 = open();abandon(h7)"                     => true
  "h8 = open();abandon(h8)"                     => false
  "h0 = open();h1 = h0;a:;n0 = amount(h1);if n0 goto a;abandon(h0)" => true
  "h0 = open();a:;abandon(h0);if n0 goto a"     => false
  "require();h0 = open();abandon(h0);require()" => true
  "h0 = open();require();abandon(h0)"           => false
  "h0 = open();die(h0)"                         => true
  "h0 = open();h1 = open();die(h0)"             => false
  "h0 = open();log(n0);abandon(h0)"             => false
}
