// Compares the checker with the plain interpreter, in both directions, on random modules.
import random
import ./bytecode { Location }
import ./generator { Scale, random_idling_table, random_listing, random_loops, random_table }
import ./listing
import ./machine { Event, Machine, Sight }
import ./paths { Step }
import ./protocol
import ./plain/roles { Subject }
import ./samples { is_subsequence, loading_flags, outline_of, request_table, testing_flags }
import ./search { Problem }
import ./subject as tuned
import ./warnings { Warning }

const modules_per_seed = 10
const no_cut = 1_000_000

// Returns one table and module, in the interpreter's form and in the checker's.
fn random_subjects(edit rng: random.Rng, scale: Scale) -> (Subject, tuned.Subject) {
  subjects_of(random_table(edit rng, scale), random_listing(edit rng, scale))
}

fn looping_subjects(edit rng: random.Rng) -> (Subject, tuned.Subject) {
  subjects_of(random_idling_table(edit rng), random_loops(edit rng))
}

fn subjects_of(table_text: Str, text: Str) -> (Subject, tuned.Subject) {
  rules = protocol.parse(table_text)
  (Subject(rules, listing.parse(text).module), tuned.Subject(rules, outline_of(text)))
}

fn flagged_subjects(edit rng: random.Rng) -> (Subject, tuned.Subject) {
  (rules, text) = generator.random_flagged(edit rng)
  (subjects_of(rules, text).0, samples.flagged_subject(rules, text, 1_000_000))
}

fn sight_of(outlined: tuned.Subject) -> Sight {
  if outlined.follows_flags() { :flags } else { :blind }
}

// The checker reports a leak once it's certain, which can be before the last copy goes.
fn reports(warning: Warning, event: Event) -> Bool {
  if event.problem != warning.problem { return false }
  if warning.problem is :leak(_) {
    warning.at.function == event.at.function
  } else {
    warning.at == event.at
  }
}

test "whatever goes wrong in the interpreter has a warning" (seed: u64) {
  set_time_limit(120s)
  scale = each(Scale.all)
  var rng = random.new(seed)
  for _ in 0..modules_per_seed {
    (subject, outlined) = random_subjects(edit rng, scale)
    expect_all_found(subject, outlined, :blind)
  }
}

fn expect_all_found(subject: Subject, outlined: tuned.Subject, sight: Sight) {
  var analysis = search.analyze(outlined), lenders = Set<(Problem, Location)>()
  found = warnings.collect(analysis, no_cut)
  for warning in found.all {
    steps = paths.route_to(edit analysis, found, warning, :full, no_cut).steps
    for call in lenders_on(steps) { lenders.add((warning.problem, call)) }
  }

  var events = List<Event>()
  for id, function in subject.module.functions {
    if function.linkage != :exported { continue }
    first = machine.start(subject, u32(id), sight, edit events)
    machine.explore(subject, first, 400, edit events)
  }

  for event in events {
    problem = event.problem else continue
    expect found.all.any(warning => reports(warning, event))
    expect event.lenders.all(call => lenders.has((problem, call)))
  }
}

// The calls that a path has lent its handle by, and is still inside at its end.
fn lenders_on(steps: [Step]) -> List<Location> {
  var entered = List<Step>()
  for at, step in steps[..steps.size - 1] {
    next = steps[at + 1]
    is_back = step.way is :leave | :failure and entered.last()?.at == next.at and next.way != :enter
    if step.way == :enter { entered.push(step) } else if is_back { _ = entered.pop() }
  }

  entered.filter(step => step.before != :nothing).map(step => step.at)
}

test "each call that leads a handle into a problem is on the path of such a warning" (seed: u64) {
  set_time_limit(120s)
  var rng = random.new(seed)
  for round in 0..modules_per_seed {
    relay = generator.random_relay(edit rng)
    text = if round % 2 == 0 { relay } else { generator.with_flags(edit rng, relay) }
    (subject, unflagged) = subjects_of(request_table, text)
    outlined = if round % 2 == 0 {
      unflagged
    } else {
      samples.flagged_subject(request_table, text, 1_000_000)
    }

    expect_all_found(subject, outlined, sight_of(outlined))
    expect_real_paths(subject, outlined)
  }
}

test "wherever the interpreter can leave a handle open forever, there's a warning" (seed: u64) {
  set_time_limit(120s)
  var rng = random.new(seed)
  for round in 0..modules_per_seed {
    (subject, outlined) = if round == 0 {
      random_subjects(edit rng, :small)
    } else {
      looping_subjects(edit rng)
    }

    expect_traps_found(subject, outlined)
  }
}

fn expect_traps_found(subject: Subject, outlined: tuned.Subject) {
  found = warnings.collect(search.analyze(outlined), no_cut).all
  for place in traps_in(subject, sight_of(outlined)) {
    // If the loop never reads the handle, it has leaked already.
    expect found.any(warning => if warning.problem is :leak(_) {
      warning.at.function == place.function
    } else {
      warning.problem == :stuck and warning.at == place
    })
  }
}

fn traps_in(subject: Subject, sight: Sight) -> List<Location> {
  var opened = List<Machine>()
  for id, function in subject.module.functions {
    if function.linkage == :exported { opened += machine.openings(subject, u32(id), sight, 100) }
  }

  machine.future_of(subject, opened, 300).traps
}

test "the interpreter can take each warning's path, and meets its problem there" (seed: u64) {
  set_time_limit(120s)
  scale = each(Scale.all)
  var rng = random.new(seed)
  for round in 0..2 * modules_per_seed {
    (subject, outlined) = if round % 2 == 0 {
      random_subjects(edit rng, scale)
    } else {
      looping_subjects(edit rng)
    }

    expect_real_paths(subject, outlined)
  }
}

fn expect_real_paths(subject: Subject, outlined: tuned.Subject) {
  var analysis = search.analyze(outlined)
  found = warnings.collect(analysis, no_cut)
  for warning in found.all {
    full = paths.route_to(edit analysis, found, warning, :full, no_cut)
    expect not full.is_cut
    replay(subject, sight_of(outlined), warning, full.steps)

    short = paths.route_to(edit analysis, found, warning, :short, no_cut).steps
    expect short.last() == full.steps.last() and is_subsequence(short, full.steps)
    if warning.problem is :leak(_) | :stuck | :misuse(_, _) {
      expect short[0].before == :nothing and short[0].after is :handle(_)
      expect short.any(step => step.at == warning.history.origin)
      expect short.any(step => step.at == warning.history.since)
    }

    // A path that's cut is the end of the whole one.
    few = warnings.collect(analysis, 2)
    twin = few.all[found.all.find(warning) else panic("it's in the list")]
    cut = paths.route_to(edit analysis, few, twin, :short, 2)
    expect cut.steps == short.last_items(2) and cut.is_cut == (short.size > 2)
  }
}

fn replay(subject: Subject, sight: Sight, warning: Warning, steps: [Step]) {
  expect subject.module.functions[steps[0].at.function].linkage == :exported
  expect steps.last()?.at == warning.at

  var events = List<Event>()
  var state = machine.start(subject, steps[0].at.function, sight, edit events)
  if warning.problem == :unchecked(:given_by_host) {
    expect steps.size == 1 and events.any(event => reports(warning, event))
    return
  }

  for step in steps {
    expect state.location() == step.at
    if warning.problem is :unchecked(:over_budget | :tangled_flags) and step.way == :stop { return }
    if warning.problem == :stuck and step.way == :stop {
      expect has_stuck_handle(subject, state, step)
      return
    }

    events.clear()
    expect state.step(subject, if step.way == :stop { :next } else { step.way }, edit events)
  }

  expect events.any(event => reports(warning, event)) or is_doomed(subject, state, warning)
}

// Whether the handle that the step is about can come to a trap that's reported there. The
// interpreter can't see the end of a recursion, so then it's enough that the step calls a helper.
fn has_stuck_handle(subject: Subject, state: Machine, step: Step) -> Bool {
  frame = state.frames[state.frames.size - 1]
  holder = frame.slots.find_where(slot => step.holders.has(slot)) else return false
  id = frame.registers[holder]
  if id == machine.unknown or not state.objects[id].is_followed { return false }
  if state.frames[..state.frames.size - 1].any(outer => outer.registers.has(id)) { return false }

  future = machine.future_of(subject, [state.following(id)], 200)
  if future.is_complete and not future.traps.has(step.at) { return false }
  instruction = subject.module.instruction(step.at)
  if instruction is :call(call) and subject.roles[call.callee] == :helper { return true }
  not future.can_be_relieved and instruction.target() is some(target) and target <= step.at.pc
}

// Whether the machine has a handle in the leak's state that nothing ahead will use.
fn is_doomed(subject: Subject, state: Machine, warning: Warning) -> Bool {
  :leak(leaked) = warning.problem else return false
  for id, object in state.objects {
    if object.state != leaked or not object.is_followed { continue }
    var alone = Machine { ..state, follows_new_objects: false }, events = List<Event>()
    for other in 0..alone.objects.size { alone.objects[other].is_followed = other == id }
    machine.explore(subject, alone, 100, edit events)
    if events.all(event => event.object == machine.unknown or reports(warning, event)) {
      return true
    }
  }

  false
}

test "looping modules often have a trap, and are often correct" {
  var rng = random.new(1), trapped = 0, correct = 0
  for _ in 0..300 {
    (subject, outlined) = looping_subjects(edit rng)
    trapped += Int(not traps_in(subject, :blind).is_empty())
    correct += Int(search.analyze(outlined).findings.is_empty())
  }

  expect trapped > 45 and correct > 45
}

test "following flags hides nothing that can go wrong, with what's known or with real data" (
  seed: u64,
) {
  set_time_limit(120s)
  var rng = random.new(seed)
  for _ in 0..modules_per_seed {
    (subject, outlined) = flagged_subjects(edit rng)
    expect_all_found(subject, outlined, :flags)
    expect_all_found(subject, outlined, :real(seed))
    expect_traps_found(subject, outlined)
  }
}

test "with flags, each warning's path agrees with all that's known on it" (seed: u64) {
  set_time_limit(120s)
  var rng = random.new(seed)
  for _ in 0..2 * modules_per_seed {
    (subject, outlined) = flagged_subjects(edit rng)
    expect_real_paths(subject, outlined)
  }
}

test "wherever the flags are too much work, that's reported, and the other warnings are real" (
  seed: u64,
) {
  set_time_limit(120s)
  var rng = random.new(seed)
  tangle = "{loading_flags(9)};{testing_flags(9, "A")};{testing_flags(9, "B")}".replace(";", "\n")
  for _ in 0..modules_per_seed {
    (rules, plain) = generator.random_flagged(edit rng)
    var lines = plain.lines()
    labels = List.filled_by(lines.size, at => at).filter(at => lines[at].ends_with(":"))
    lines.insert(generator.pick(edit rng, labels) + 1, tangle)
    text = lines.join("\n")
    starved = samples.flagged_subject(rules, text, rng.below(50))
    expect_real_paths(subjects_of(rules, text).0, starved)
    expect search.analyze(starved).findings
        .any(found => found.problem == :unchecked(:tangled_flags))
      == (starved.form is :unfolded(variants) and variants.any(variant => variant.is_cut))
  }
}

test "flags often take a warning away, and often add one" {
  var rng = random.new(1), fewer = 0, more = 0
  for _ in 0..300 {
    outlined = flagged_subjects(edit rng).1
    followed = warnings.collect(search.analyze(outlined), no_cut).all.size
    plain = tuned.Subject(outlined.protocol, outlined.outline)
    ignored = warnings.collect(search.analyze(plain), no_cut).all.size
    fewer += Int(followed < ignored)
    more += Int(followed > ignored)
  }

  expect fewer > 30 and more > 10
}

test "--never-fails hides nothing else, and no path takes a failure that it rules out" (seed: u64) {
  set_time_limit(120s)
  var rng = random.new(seed)
  for round in 0..modules_per_seed {
    hosted = generator.random_hosted(edit rng)
    outlined = hosted.subject(hosted.text, follows_flags: round % 2 == 0)
    subject = Subject(outlined.protocol, listing.parse(hosted.text).module, hosted.never_fails)
    expect_all_found(subject, outlined, sight_of(outlined))
    expect_all_found(subject, outlined, :real(seed))
    expect_traps_found(subject, outlined)
    expect_real_paths(subject, outlined)
  }
}

test "--never-fails often takes a warning away, and sometimes leaves a handle stuck" {
  var rng = random.new(1), fewer = 0, newly_stuck = 0
  for _ in 0..300 {
    hosted = generator.random_hosted(edit rng)
    named = hosted.subject(hosted.text, follows_flags: false)
    unnamed = tuned.Subject(named.protocol, named.outline)
    before = search.analyze(unnamed).findings.map(finding => finding.problem)
    after = search.analyze(named).findings.map(finding => finding.problem)
    fewer += Int(after.size < before.size)
    newly_stuck += Int(after.has(:stuck) and not before.has(:stuck))
  }

  expect fewer > 30 and newly_stuck > 3
}
