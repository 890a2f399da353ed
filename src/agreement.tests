// Compares the checker with the plain interpreter, in both directions, on random modules.
import random
import ./generator { Scale, random_listing, random_table }
import ./listing
import ./machine { Event, Machine }
import ./paths { Step }
import ./protocol
import ./plain/roles as plain_roles { Subject }
import ./roles
import ./samples { outline_of }
import ./search
import ./warnings { Warning }

const modules_per_seed = 10
const no_cut = 1_000_000

// Returns one table and module, in the interpreter's form and in the checker's.
fn random_subjects(edit rng: random.Rng, scale: Scale) -> (Subject, roles.Subject) {
  rules = protocol.parse(random_table(edit rng, scale))
  text = random_listing(edit rng, scale)
  (Subject(rules, listing.parse(text).module), roles.Subject(rules, outline_of(text)))
}

// The checker reports a leak once it's certain, which can be before the last copy goes.
fn reports(warning: Warning, event: Event) -> Bool {
  if event.problem != warning.problem { return false }
  if warning.problem is :leak(_) {
    warning.at.function == event.at.function
  } else {
    warning.at == event.at
  }
}

test "whatever goes wrong in the interpreter has a warning" (seed: u64) {
  set_time_limit(120s)
  scale = each(Scale.all)
  var rng = random.new(seed)
  for _ in 0..modules_per_seed {
    (subject, outlined) = random_subjects(edit rng, scale)
    found = warnings.collect(search.analyze(outlined), no_cut).all
    var events = List<Event>()
    for id, function in subject.module.functions {
      if function.linkage != :exported { continue }
      first = machine.start(subject, u32(id), edit events)
      machine.explore(subject, first, 400, edit events)
    }

    for event in events {
      if event.problem is not none { expect found.any(warning => reports(warning, event)) }
    }
  }
}

test "the interpreter can take each warning's path, and meets its problem there" (seed: u64) {
  set_time_limit(120s)
  scale = each(Scale.all)
  var rng = random.new(seed)
  for _ in 0..modules_per_seed {
    (subject, outlined) = random_subjects(edit rng, scale)
    var analysis = search.analyze(outlined)
    found = warnings.collect(analysis, no_cut)
    for warning in found.all {
      full = paths.route_to(edit analysis, found, warning, :full, no_cut)
      expect not full.is_cut
      replay(subject, warning, full.steps)

      short = paths.route_to(edit analysis, found, warning, :short, no_cut).steps
      expect short.last() == full.steps.last() and is_subsequence(short, full.steps)
      if warning.problem is :leak(_) | :misuse(_, _) {
        expect short[0].before == :nothing and short[0].after is :handle(_)
        expect short.any(step => step.at == warning.history.origin)
        expect short.any(step => step.at == warning.history.since)
      }

      // A path that's cut is the end of the whole one.
      few = warnings.collect(analysis, 2)
      twin = few.all[found.all.find(warning) else panic("it's in the list")]
      cut = paths.route_to(edit analysis, few, twin, :short, 2)
      expect cut.steps == short.last_items(2) and cut.is_cut == (short.size > 2)
    }
  }
}

fn is_subsequence(part_of: [Step], whole: [Step]) -> Bool {
  var matched = 0
  for step in whole {
    if part_of.get(matched) == step { matched += 1 }
  }

  matched == part_of.size
}

fn replay(subject: Subject, warning: Warning, steps: [Step]) {
  expect subject.module.functions[steps[0].at.function].linkage == :exported
  expect steps.last()?.at == warning.at

  var events = List<Event>()
  var state = machine.start(subject, steps[0].at.function, edit events)
  if warning.problem == :unchecked(:given_by_host) {
    expect steps.size == 1 and events.any(event => reports(warning, event))
    return
  }

  for step in steps {
    expect state.location() == step.at
    events.clear()
    expect state.step(subject, if step.way == :stop { :next } else { step.way }, edit events)
  }

  expect events.any(event => reports(warning, event)) or is_doomed(subject, state, warning)
}

// Whether the machine has a handle in the leak's state that nothing ahead will use.
fn is_doomed(subject: Subject, state: Machine, warning: Warning) -> Bool {
  :leak(leaked) = warning.problem else return false
  for id, object in state.objects {
    if object.state != leaked or not object.is_followed { continue }
    var alone = Machine { ..state, follows_new_objects: false }, events = List<Event>()
    for other in 0..alone.objects.size { alone.objects[other].is_followed = other == id }
    machine.explore(subject, alone, 100, edit events)
    if events.all(event => event.object == machine.unknown or reports(warning, event)) {
      return true
    }
  }

  false
}
