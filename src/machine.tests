// A plain interpreter, to test the search against. It keeps a real call stack and every register,
// and has no summaries, liveness or sets of holders. A call may go either way, unless it's said
// never to fail. So may a branch, unless it follows flags and knows the register. It never forgets
// what it knows.
import graph
import ./bytecode { Call, Function, FunctionId, Location, Operator, Register, Slot }
import ./protocol { StateId }
import ./plain/roles { Subject }
import ./search { Problem, Way }

// What a register holds if it's a handle of unknown origin, or one that's no longer followed.
pub const unknown = -1

pub type Belief = anything | nonzero | just(Int)

// With `real` data, every register has a value. Whatever comes from outside is drawn from the seed.
pub type Sight = blind | flags | real(seed: u64)

// There's a register for each of `slots`, and it holds a position in `Machine.objects`. `beliefs`
// is in order, and leaves out the registers that are just 0.
pub data Frame {
  at: Location,
  slots: List<Slot>,
  registers: List<Int>,
  beliefs: List<(Register, Belief)> = [],
}

// An object is a null if it has no state.
pub data Object { state: StateId?, is_followed: Bool = true }

// How a callee has just ended, until its caller takes the next step.
pub type Outcome = returned(Int) | failed

pub data Machine {
  frames: List<Frame> = [],
  objects: List<Object> = [],
  outcome: Outcome? = none,
  follows_new_objects: Bool = true,
  sight: Sight = :blind,
  result: Belief = :anything,  // It goes with `outcome`.
}

// An event with no problem is a call that the protocol allows. `lenders` are the calls that have
// led the object to a problem in a helper.
pub data Event { at: Location, problem: Problem?, object: Int, lenders: List<Location> = [] }

pub fn start(
  subject: Subject,
  function: FunctionId,
  sight: Sight,
  edit events: List<Event>,
) -> Machine {
  var machine = Machine { sight }
  signature = subject.module.functions[function].signature
  handles = signature.handles
  machine.enter(subject, function, List.filled(handles, unknown))
  for parameter in parameters_of(signature) { machine.believe(parameter, :anything) }
  if handles > 0 {
    machine.note(:unchecked(:given_by_host), unknown, edit events)
  }

  machine
}

fn parameters_of(signature: bytecode.Signature) -> List<Register> {
  List.filled_by(signature.handles, slot => Register { kind: :handle, slot: Slot(slot) })
    + List.filled_by(signature.numbers, slot => number(Slot(slot)))
}

fn number(slot: Slot) -> Register { Register { kind: :number, slot } }

fn Machine.belief(self, register: Register) -> Belief {
  if @sight == :blind { return :anything }
  (_, belief) = @top().beliefs.first_where(entry => entry.0 == register) else return :just(0)
  belief
}

fn Machine.believe(edit self, register: Register, given: Belief) {
  if @sight == :blind { return }
  var belief = given
  if given == :anything and @sight is :real(seed) {
    belief = :just(Int(seed >> 62) - 1)
    @sight = :real(seed *% 6364136223846793005 +% 1442695040888963407)
  }

  edit beliefs = @top().beliefs
  beliefs.retain(entry => entry.0 != register)
  if belief != :just(0) { beliefs.push((register, belief)) }
  beliefs.sort_by(entry => (Int(entry.0.kind), entry.0.slot))
}

fn Machine.computed(self, left: Slot, operator: Operator, right: Slot) -> Belief {
  (:just(a), :just(b)) = (@belief(number(left)), @belief(number(right))) else return :anything
  match operator {
    :less => :just(if a < b { 1 } else { 0 })
    :equal => :just(if a == b { 1 } else { 0 })
    _ if @sight == :flags => :anything
    :add => :just(a +% b)
    :subtract => :just(a -% b)
    :multiply => :just(a *% b)
  }
}

fn Machine.top(self) -> edit Frame { @frames[@frames.size - 1] }

pub fn Machine.location(self) -> Location? { @frames.last()?.at }

fn Machine.create(edit self, state: StateId?) -> Int {
  @objects.push(Object { state, is_followed: @follows_new_objects })
  @objects.size - 1
}

fn Machine.enter(edit self, subject: Subject, function: FunctionId, arguments: [Int]) {
  slots = slots_of(subject.module.functions[function])
  var registers = List<Int>()
  for slot in slots { registers.push(arguments.get(slot) else @create(none)) }
  @frames.push(Frame { at: Location { function, pc: 0 }, slots, registers })
}

// The handle registers that are a function's parameters, or that its code names.
fn slots_of(function: Function) -> List<Slot> {
  var slots = List.filled_by(function.signature.handles, slot => Slot(slot))
  for instruction in function.code {
    named: List<Register> = match instruction {
      :null(slot) => [Register { kind: :handle, slot }]
      :assign(to, source) => [to, source]
      :load(register, _) | :store(_, register) | :leave(some(register)) => [register]
      :branch(branch) => [branch.tested]
      :call(call) => if call.result is some(to) { call.arguments + [to] } else { call.arguments }
      else => []
    }

    for register in named {
      if register.kind == :handle { _ = slots.push_unique(register.slot) }
    }
  }

  slots
}

fn Frame.register(self, slot: Slot) -> edit Int {
  @registers[@slots.find(slot) else panic("the function names it")]
}

fn Machine.read(self, register: Register) -> Int {
  if register.kind == :handle { @top().register(register.slot) } else { unknown }
}

fn Machine.write(edit self, register: Register?, object: Int, belief: Belief) {
  to = register else return
  if to.kind == :handle { @top().register(to.slot) = object }
  @believe(to, belief)
}

fn Machine.is_followed(self, object: Int) -> Bool {
  object != unknown and @objects[object].is_followed
}

fn Machine.is_handle(self, object: Int) -> Bool {
  @is_followed(object) and @objects[object].state is not none
}

fn Machine.note(edit self, problem: Problem, object: Int, edit events: List<Event>) {
  holding =
    @frames[..@frames.size - 1].filter(frame => object != unknown and frame.registers.has(object))
  events.push(Event { at: @top().at, problem, object, lenders: holding.map(frame => frame.at) })
  if object != unknown { @objects[object].is_followed = false }
}

// Runs one instruction. Returns false if it has no such edge.
pub fn Machine.step(edit self, subject: Subject, way: Way, edit events: List<Event>) -> Bool {
  at = @top().at
  if not @execute(subject, way, edit events) { return false }

  // A handle ends when its last copy goes.
  for id in 0..@objects.size {
    is_held = @frames.any(frame => frame.registers.has(id)) or @outcome == :returned(id)
    if is_held or not @is_followed(id) { continue }
    @objects[id].is_followed = false
    if @objects[id].state is some(state) and not subject.protocol.states[state].may_end {
      events.push(Event { at, problem: :leak(state), object: id })
    }
  }

  true
}

fn Machine.execute(edit self, subject: Subject, way: Way, edit events: List<Event>) -> Bool {
  match subject.module.instruction(@top().at) {
    :constant(to, value) => @believe(number(to), :just(value))
    :compute(to, left, operator, right) => @believe(number(to), @computed(left, operator, right))
    :null(slot) => {
      object = @create(none)
      @top().register(slot) = object
      @believe(Register { kind: :handle, slot }, :just(0))
    }
    :assign(to, source) => @write(to, @read(source), @belief(source))
    :load(to, _) => {
      if to.kind == :handle { @note(:unchecked(:loaded), unknown, edit events) }
      @write(to, unknown, :anything)
    }
    :store(_, source) => if @is_handle(@read(source)) {
      @note(:unchecked(:stored), @read(source), edit events)
    }
    :jump(target) => {
      @top().at.pc = target
      return way == :jump
    }
    :branch(branch) => {
      was_set = (way == :jump) == branch.jumps_if_set
      if @belief(branch.tested) == :anything {
        @believe(branch.tested, if was_set { :nonzero } else { :just(0) })
      } else if (@belief(branch.tested) == :just(0)) == was_set {
        return false
      }

      // A path that goes against a test of some value says nothing about that value.
      tested = @read(branch.tested)
      if @is_followed(tested) and @is_handle(tested) != was_set {
        @objects[tested].is_followed = false
      }

      if way == :jump {
        @top().at.pc = branch.target
        return true
      }
    }
    :call(call) => return @call(subject, call, way, edit events)
    :leave(result) => {
      object = if result is some(source) { @read(source) } else { unknown }
      if @frames.size == 1 and @is_handle(object) {
        @note(:unchecked(:returned_to_host), object, edit events)
      }

      if result is some(source) { @result = @belief(source) }
      @end_frame(:returned(object))
      return way == :leave
    }
    :raise => {
      @end_frame(:failed)
      return way == :failure
    }
  }

  @top().at.pc += 1
  way == :next
}

fn Machine.end_frame(edit self, outcome: Outcome) {
  _ = @frames.pop()
  @outcome = outcome
}

fn Machine.call(
  edit self,
  subject: Subject,
  call: Call,
  way: Way,
  edit events: List<Event>,
) -> Bool {
  callee = subject.module.functions[call.callee]
  arguments = call.arguments[..callee.signature.handles].map(argument => @read(argument))
  var result = unknown, belief = replace(edit @result, :anything)
  if callee.linkage != :imported {
    outcome = @outcome.take() else {
      passed = call.arguments.map(argument => @belief(argument))
      @enter(subject, call.callee, arguments)
      for at, parameter in parameters_of(callee.signature) { @believe(parameter, passed[at]) }
      return way == :enter
    }

    if (outcome == :failed) != (way == :failure) { return false }
    if outcome is :returned(object) { result = object }
  } else if subject.protocol.calls.find_where(rule => rule.name == callee.name) is some(id) {
    rule = subject.protocol.calls[id]
    if way == :failure and not rule.can_fail { return false }
    match rule.effect {
      :opens(state) => if way == :next { (result, belief) = (@create(state), :nonzero) }
      :moves(moves) => if @is_followed(arguments[0]) {
        @apply(u32(id), moves, arguments[0], way, edit events)
      }
    }
  } else {
    if way == :failure and subject.never_fails.has(callee.name) { return false }
    for object in arguments {
      if @is_handle(object) { @note(:unchecked(:sent_to_host), object, edit events) }
    }

    if call.result?.kind == :handle { @note(:unchecked(:got_from_host), unknown, edit events) }
  }

  if way == :failure {
    if call.handler is some(handler) { @top().at.pc = handler } else { @end_frame(:failed) }
    return true
  }

  @write(call.result, result, belief)
  @top().at.pc += 1
  way == :next
}

fn Machine.apply(
  edit self,
  call: u32,
  moves: [protocol.Move?],
  object: Int,
  way: Way,
  edit events: List<Event>,
) {
  state = @objects[object].state else return @note(:null_use(call), object, edit events)
  move = moves[state] else return @note(:misuse(call, state), object, edit events)
  @objects[object].state = if way == :failure { move.on_failure } else { move.on_success }
  events.push(Event { at: @top().at, problem: none, object })
}

// Renumbers the objects that are still followed, so that loops come back to the same machine.
fn Machine.tidied(self) -> Machine {
  var tidy = copy self, kept = List<Int>()
  for edit frame in tidy.frames {
    for edit object in frame.registers { object = @renumbered(object, edit kept) }
  }

  if @outcome is some(:returned(object)) {
    tidy.outcome = :returned(@renumbered(object, edit kept))
  }

  tidy.objects = kept.map(object => @objects[object])
  tidy
}

fn Machine.renumbered(self, object: Int, edit kept: List<Int>) -> Int {
  if not @is_followed(object) { return unknown }
  _ = kept.push_unique(object)
  kept.find(object) else panic("it was just added")
}

// Takes every edge from a machine, breadth first, until it has seen `limit` machines.
pub fn explore(subject: Subject, first: Machine, limit: Int, edit events: List<Event>) {
  var seen = Set.of([first.tidied()]), next = 0
  while next < min(seen.size, limit) {
    machine = copy seen.key_at(next)
    next += 1
    if machine.frames.is_empty() { continue }
    for way in [Way.next, :jump, :failure, :enter, :leave] {
      var moved = copy machine, happened = List<Event>()
      if moved.step(subject, way, edit happened) {
        events.append(happened)
        seen.add(moved.tidied())
      }
    }
  }
}

// The same machine, following just one of its objects, or none.
pub fn Machine.following(self, object: Int) -> Machine {
  var alone = Machine { ..self, follows_new_objects: false }
  for other in 0..alone.objects.size { alone.objects[other].is_followed = other == object }
  alone.tidied()
}

// Each machine that's one edge further, with the events on that edge.
fn Machine.successors(self, subject: Subject) -> List<(Machine, List<Event>)> {
  var all = List<(Machine, List<Event>)>()
  if @frames.is_empty() { return all }
  for way in [Way.next, :jump, :failure, :enter, :leave] {
    var moved = copy self, events = List<Event>()
    if moved.step(subject, way, edit events) { all.push((moved, events)) }
  }

  all
}

// Machines that have just opened a handle, and follow it alone. It looks at `limit` others.
pub fn openings(subject: Subject, export: FunctionId, sight: Sight, limit: Int) -> List<Machine> {
  var ignored = List<Event>(), opened = List<Machine>(), next = 0
  var seen = Set.of([start(subject, export, sight, edit ignored).following(unknown)])
  while next < min(seen.size, limit) {
    for (moved, _) in Machine { ..seen.key_at(next), follows_new_objects: true }.successors(
      subject
    ) {
      seen.add(moved.following(unknown))
      for object in 0..moved.objects.size {
        if moved.is_handle(object) { opened.push(moved.following(object)) }
      }
    }

    next += 1
  }

  opened
}

// What can become of a handle. It's relieved if it comes to a state in which it may end, or to a
// problem. A trap is a set of machines that lead only to each other, and never relieve it. Its
// place is the last instruction that it runs of the outermost function that holds the handle.
pub data Future { can_be_relieved: Bool, traps: List<Location>, is_complete: Bool }

// Each of `firsts` follows one handle. It looks at `limit` machines.
pub fn future_of(subject: Subject, firsts: [Machine], limit: Int) -> Future {
  var seen = Set.of(firsts), edges = graph.Graph(), relieves = List<Bool>()
  while edges.node_count < min(seen.size, limit) {
    machine = copy seen.key_at(edges.node_count)
    var is_relieved = machine.may_end(subject)
    for (moved, events) in machine.successors(subject) {
      is_relieved |= moved.may_end(subject)
      is_relieved |= events.any(event => event.object == 0 and event.problem is not none)
      if moved.is_followed(0) { edges.add(position_in(edit seen, moved.tidied())) }
    }

    relieves.push(is_relieved)
    edges.end_node()
  }

  // Anything may become of the machines that it hasn't looked at.
  while edges.node_count < seen.size { edges.end_node() }
  has_hope = edges.ancestors(List.filled_by(seen.size, node => relieves.get(node) else true))
  components = edges.strongly_connected_components()
  var traps = List<Location>()
  for component in 0..components.count {
    members = components.members(component)
    is_closed =
      members.all(node => edges.successors(node).all(to => components.labels[to] == component))
    if has_hope[members[0]] or not is_closed { continue }
    places = members.map(node => seen.key_at(node).outermost_holder())
    traps.push(places.max_by(at => at.pc) else panic("a component has a member"))
  }

  Future { can_be_relieved: relieves.has(true), traps, is_complete: seen.size <= limit }
}

fn position_in(edit seen: Set<Machine>, machine: Machine) -> Int {
  seen.add(machine)
  seen.position(machine) else panic("it was just added")
}

// These two are about a machine that has been tidied while it followed one handle.
fn Machine.may_end(self, subject: Subject) -> Bool {
  @objects[0].state is some(state) and subject.protocol.states[state].may_end
}

fn Machine.outermost_holder(self) -> Location {
  (@frames.first_where(frame => frame.registers.has(0)) else @top()).at
}
