// Unfolds a module into the paths that remain when its flags are followed.
//
// What's known on a path doesn't depend on which handle is followed, so it's worked out once, here.
// A function has a variant for each way of calling it, and a variant has a point for each case of
// what's known at an instruction.
import ./budget { Budget }
import ./bytecode { Branch, Call, FunctionId, Instruction, Pc, Register, Slot }
import ./holders { Holders }
import ./knowledge { Knowledge, Known, Need, number }
import ./relevance { Relevance, Use }
import ./subject { Subject }

// The variant in which the host calls an export has the export's own id. No other has a function's.
pub type VariantId = u32

// A variant starts at its point 0.
pub type PointId = u32

const nowhere: PointId = u32.max_value()

// If a point `is_cut`, the budget ran out in a step from it, or in the helper that it calls. So it
// may lead to more than is listed.
pub type Point {
  pub readonly pc: Pc,
  pub readonly is_cut: Bool = false,
  pub readonly callee: VariantId? = none,
  pub readonly result: u32 = 0,  // At a `return`, the position of its result in `results`.
  next: PointId = nowhere,  // At a call of a helper, it's where its entries start in `returns`.
  target: PointId = nowhere,
}

// The point that a call goes on to, if its helper returns the result at some position.
data Return { call: PointId, result: u32, next: PointId }

pub type Variant {
  pub readonly function: FunctionId,
  pub readonly points: List<Point> = [],
  pub readonly results: Set<Known> = Set(),  // As far as its callers need to tell them apart.
  returns: List<Return> = [],
  can_fail: Bool = false,
  pub readonly is_cut: Bool = false,  // Whether any of its points is.
}

// These two return none if that way is never taken. `result` is only for a call of a helper.
pub fn Variant.next(self, point: PointId, result: u32) -> PointId? {
  Point { callee, next, .. } = @points[point]
  if_taken(if callee is none or next == nowhere { next } else { @returns[next + result].next })
}

pub fn Variant.target(self, point: PointId) -> PointId? { if_taken(@points[point].target) }

// This is `next` or `target`, for claims that need an answer at any point.
pub spec fn Variant.listed_step(self, id: PointId, is_next: Bool, returned: u32) -> PointId? {
  point = try @points.get(id)
  step = if not is_next {
    point.target
  } else if point.callee is none or point.next == nowhere {
    point.next
  } else {
    (try @returns.get(point.next + returned)).next
  }

  if step == nowhere { none } else { step }
}

pub fn Variant.step_count(self) -> Int { @points.size + @returns.size }

fn if_taken(point: PointId) -> PointId? {
  if point == nowhere { none } else { point }
}

// `bodies` has each function's instructions.
pub fn unfold(subject: Subject, bodies: [List<Instruction>], spare_facts: Size) -> List<Variant> {
  var unfolder = Unfolder {
    subject,
    bodies,
    relevance: Relevance(subject, bodies),
    budget: Budget(subject.outline, spare_facts),
    variants: List.filled_by(bodies.size, id => Variant { function: FunctionId(id) }),
  }

  for id, shape in subject.outline.shapes {
    if shape.linkage == :exported { unfolder.unfold_export(FunctionId(id)) }
  }

  take unfolder.variants
}

// What tells variants apart, and what tells one's points apart.
data Entrance { use: Use, known: Knowledge }
data Place { pc: Pc, known: Knowledge }

// A point, by its variant's position among the drafts.
data Spot { draft: Size, point: PointId }

type Outcome = returns(u32) | failure | cut

// What's only kept until a variant is complete.
type Draft {
  id: VariantId,
  use: Use,
  places: Map<Place, Point> = Map(),
  visited: Size = 0,
  callers: List<Spot> = [],
  is_scheduled: Bool = true,
}

type Unfolder {
  subject: read Subject,
  bodies: [List<Instruction>],
  relevance: Relevance,
  budget: Budget,
  export: FunctionId = 0,
  variants: List<Variant>,
  variant_ids: Map<Entrance, VariantId> = Map(),
  variant_costs: Map<FunctionId, Size> = Map(),
  drafts: Map<VariantId, Draft> = Map(),
  // Drafts that call each other are completed together. This has the position of each group's
  // first.
  groups: List<Size> = [],
  scheduled: List<Size> = [],  // The last goes first, so a callee is complete before its caller.
  news: List<(Spot, Outcome)> = [],  // What calls have yet to be told.
}

fn Unfolder.unfold_export(edit self, export: FunctionId) {
  @export = export
  if @variants[export].points.is_empty() { @start(export, @hosts_entrance(export)) }
  while @scheduled.last() is some(position) {
    draft = @drafts.value_at(position)
    if draft.visited < draft.places.size {
      spot = Spot { draft: position, point: PointId(draft.visited) }
      @drafts.value_at(position).visited += 1
      @visit(spot)
      while @news.pop() is some((caller, outcome)) { @resume(caller, outcome) }
    } else {
      @drafts.value_at(position).is_scheduled = false
      _ = @scheduled.pop()
      if @groups.last() == position { @complete_group() }
    }
  }
}

fn Unfolder.hosts_entrance(edit self, export: FunctionId) -> Entrance {
  shape = @subject.outline.shapes[export]
  var known = Knowledge()
  for slot in 0..shape.handles { known.write(Register { kind: :handle, slot }, :unknown) }
  for slot in 0..shape.numbers { known.write(number(slot), :unknown) }
  @entrance(Use { function: export, result: :nothing }, known)
}

fn Unfolder.entrance(edit self, use: Use, take known: Knowledge) -> Entrance {
  known.keep(@relevance.settle(use))
  Entrance { use, known }
}

fn Unfolder.start(edit self, id: VariantId, entrance: Entrance) {
  var draft = Draft { id, use: entrance.use }
  draft.places[Place { pc: 0, known: entrance.known }] = Point { pc: 0 }
  @groups.push(@drafts.size)
  @scheduled.push(@drafts.size)
  @drafts[id] = draft
}

fn Unfolder.complete_group(edit self) {
  first = @groups.pop() else panic("every draft is in a group")
  while @drafts.size > first {
    draft = @drafts.swap_remove(@drafts.key_at(@drafts.size - 1)) else panic("it's the last")
    edit variant = @variants[draft.id]
    variant.points = draft.places.values()
    variant.returns.sort_by(entry => (entry.call, entry.result))
    for position, entry in variant.returns {
      edit call = variant.points[entry.call]
      if entry.result == 0 and call.callee is not none { call.next = PointId(position) }
    }

    @relevance.release(draft.use)
  }
}

fn Unfolder.draft(self, spot: Spot) -> edit Draft { @drafts.value_at(spot.draft) }

fn Unfolder.point(self, spot: Spot) -> edit Point { @draft(spot).places.value_at(spot.point) }

fn Unfolder.known(self, spot: Spot) -> read Knowledge {
  @draft(spot).places.key_at(spot.point).known
}

fn Unfolder.visit(edit self, spot: Spot) {
  bodies = @bodies
  instruction = bodies[@draft(spot).use.function][@point(spot).pc]
  match instruction {
    :jump(target) => @jump(spot, target, @known(spot))
    :branch(Branch { tested, jumps_if_set, target }) => {
      var staying = copy @known(spot), jumping = copy @known(spot)
      if staying.assume(tested, not jumps_if_set) { @go_on(spot, staying) }
      if jumping.assume(tested, jumps_if_set) { @jump(spot, target, jumping) }
    }
    :call(call) if @subject.role(call.callee) == :helper => @call_helper(spot, call)
    :call(call) => {
      opens = @subject.role(call.callee) is :governed(_) and call.result?.kind == :handle
      @go_on(spot, @known_after(spot, instruction, if opens { :set } else { :unknown }))
      if @subject.can_fail(call.callee) { @fail_call(spot, instruction) }
    }
    :leave(some(source)) => @add_result(spot, @known(spot).of(source))
    :leave(none) => @add_result(spot, :unknown)
    :raise => @raise(spot)
    else => @go_on(spot, @known_after(spot, instruction, :unknown))
  }
}

fn Unfolder.known_after(self, spot: Spot, instruction: Instruction, returned: Known) -> Knowledge {
  var known = copy @known(spot)
  known.run(instruction, returned)
  known
}

fn Unfolder.go_on(edit self, spot: Spot, take known: Knowledge) {
  next = @reach(spot, @point(spot).pc + 1, known)
  @point(spot).next = next
}

fn Unfolder.jump(edit self, spot: Spot, pc: Pc, take known: Knowledge) {
  target = @reach(spot, pc, known)
  @point(spot).target = target
}

fn Unfolder.fail_call(edit self, spot: Spot, call: Instruction) {
  if call.target() is some(handler) { @jump(spot, handler, @known(spot)) } else { @raise(spot) }
}

// Four exact numbers take about as much memory as a fact.
fn cost_of(known: Knowledge) -> Size { 1 + known.constant_count() / 4 }

// Returns the point that a step comes to, and adds it if it's new.
fn Unfolder.reach(edit self, spot: Spot, pc: Pc, take known: Knowledge) -> PointId {
  known.keep(@relevance.needs_at(@draft(spot).use, pc))
  cost = cost_of(known)
  place = Place { pc, known }
  count = @draft(spot).places.size
  point = @draft(spot).places.position_or_insert(place, Point { pc })
  if point < count { return PointId(point) }
  if not @pay(spot, @draft(spot).use.function, cost) {
    @draft(spot).places.swap_remove(place)
    return nowhere
  }

  if not replace(edit @draft(spot).is_scheduled, true) { @scheduled.push(spot.draft) }
  PointId(point)
}

// If there's too little left to pay with, it cuts the point and returns false.
fn Unfolder.pay(edit self, spot: Spot, payer: FunctionId, facts: Size) -> Bool {
  is_paid = @budget.spend_for(@export, payer, facts)
  if not is_paid { @cut(spot) }
  is_paid
}

fn Unfolder.cut(edit self, spot: Spot) {
  @point(spot).is_cut = true
  if not replace(edit @variants[@draft(spot).id].is_cut, true) { @announce(spot, :cut) }
}

fn Unfolder.raise(edit self, spot: Spot) {
  if not replace(edit @variants[@draft(spot).id].can_fail, true) { @announce(spot, :failure) }
}

fn Unfolder.add_result(edit self, spot: Spot, known: Known) {
  result = known.as_needed(@draft(spot).use.result)
  edit results = @variants[@draft(spot).id].results
  is_new = results.add(result)
  position = u32(results.position(result) else panic("it was just added"))
  @point(spot).result = position
  if is_new { @announce(spot, :returns(position)) }
}

fn Unfolder.announce(edit self, spot: Spot, outcome: Outcome) {
  waiting = @draft(spot).callers.filter(caller => @point(caller).callee is not none)
  for caller in waiting { @news.push((caller, outcome)) }
  @draft(spot).callers = waiting
}

// The call goes on by the outcomes that its callee has so far, and is told of any later ones.
fn Unfolder.call_helper(edit self, spot: Spot, call: Call) {
  id = @variant_for(spot, call) else return
  @point(spot).callee = id
  if @drafts.position(id) is some(position) {
    @drafts.value_at(position).callers.push(spot)
    while @groups.last() is some(first) and first > position { _ = @groups.pop() }
  }

  if @variants[id].is_cut { @resume(spot, :cut) }
  if @variants[id].can_fail { @resume(spot, :failure) }
  for result in 0..@variants[id].results.size {
    if @point(spot).callee is none { return }
    @resume(spot, :returns(u32(result)))
  }
}

// Starts the variant if it's new, or returns none if that can't be paid for.
fn Unfolder.variant_for(edit self, spot: Spot, call: Call) -> VariantId? {
  var passed = Knowledge()
  relevance.for_each_argument(
    call,
    (argument, parameter) => passed.write(parameter, @known(spot).of(argument)),
  )
  needs = @relevance.needs_at(@draft(spot).use, @point(spot).pc + 1)
  result: Need = if call.result is some(to) { needs.of(to) } else { :nothing }
  entrance = @entrance(Use { function: call.callee, result }, passed)
  if @variant_ids.get(entrance) is some(id) { return id }

  var id = call.callee
  if @subject.outline.shapes[id].linkage != :exported or entrance != @hosts_entrance(id) {
    cost = @variant_cost(call.callee) + 2 * cost_of(entrance.known)
    if not @pay(spot, call.callee, cost) { return none }
    id = VariantId(@variants.size)
    @variants.push(Variant { function: call.callee })
  }

  @variant_ids[entrance] = id
  if @variants[id].points.is_empty() and not @drafts.has(id) { @start(id, entrance) }
  id
}

// A search of the variant is free, and starts with a null in each register that's read.
fn Unfolder.variant_cost(edit self, function: FunctionId) -> Size {
  subject = @subject
  @variant_costs.get_or_insert_by(function, () => {
    code = subject.outline.code(function)
    var reads = Holders {}
    for index in 0..code.op_count { reads = reads.union(code.reads(code.op(index))) }
    budget.context_cost + reads.bits.count_ones()
  })
}

fn Unfolder.resume(edit self, spot: Spot, outcome: Outcome) {
  callee = @point(spot).callee else return
  bodies = @bodies
  function = @draft(spot).use.function
  call = bodies[function][@point(spot).pc]
  match outcome {
    :cut => @cut(spot)
    :failure => @fail_call(spot, call)
    // Very many calls could each have very many results, so one that can't pay is dropped.
    :returns(result) => if result > 0 and not @pay(spot, function, 1) {
      @point(spot) = Point { pc: @point(spot).pc, is_cut: true }
    } else {
      known = @known_after(spot, call, @variants[callee].results.key_at(result))
      next = @reach(spot, @point(spot).pc + 1, known)
      @variants[@draft(spot).id].returns.push(Return { call: spot.point, result, next })
    }
  }
}
