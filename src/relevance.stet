// Works out, from the code alone, which values can still decide a branch at each instruction.
//
// The rest are forgotten, so that paths which differ only in those come together again. A value is
// needed if it can get to a branch by copies, comparisons, arguments and results.
import ./bytecode { Call, FunctionId, Instruction, Pc, Register, Slot }
import ./knowledge { Need, Needs, Registers, number }
import ./roles { Subject }

// A function, and how much its caller needs of its result.
pub data Use { function: FunctionId, result: Need }

pub type ChartId = u32

data SiteId { chart: ChartId, pc: Pc }

const no_site: Pc = u32.max_value()

// The instructions that jump to one are linked from its `first_source`.
data Site {
  needs: Needs = Needs {},
  first_source: Pc = no_site,
  next_source: Pc = no_site,
  asked: Need? = none,  // At a call of a helper, the use of it that was last looked up.
  has_exact_operands: Bool = false,  // Whether both of them may be.
}

// The needs in one use of a function, and the calls whose arguments depend on them.
type Chart { sites: List<Site>, callers: List<SiteId> = [] }

pub type Relevance {
  subject: read Subject,
  bodies: [List<Instruction>],
  called_exports: Set<FunctionId>,
  charts: Map<Use, Chart> = Map(),
  stale: List<SiteId> = [],
}

pub fn Relevance.new(subject: Subject, bodies: [List<Instruction>]) -> Relevance {
  Relevance { subject, bodies, called_exports: Set.of(subject.outline.called_exports) }
}

pub fn Relevance.chart_for(edit self, use: Use) -> ChartId {
  id = @start_chart(use)

  // Needs only grow, so each site changes at most twice for each register.
  while @stale.pop() is some(site) { @update(site) }
  id
}

pub fn Relevance.needs_at(self, chart: ChartId, pc: Pc) -> Needs {
  @charts.value_at(chart).sites[pc].needs
}

// Frees a chart, unless a call may still ask for it.
pub fn Relevance.release(edit self, chart: ChartId) {
  if @is_only_for_host(@charts.key_at(chart).function) { @charts.value_at(chart).sites = [] }
}

fn Relevance.is_only_for_host(self, function: FunctionId) -> Bool {
  @subject.outline.shapes[function].linkage == :exported and not @called_exports.has(function)
}

fn Relevance.site(self, id: SiteId) -> edit Site { @charts.value_at(id.chart).sites[id.pc] }

fn Relevance.start_chart(edit self, use: Use) -> ChartId {
  if @charts.position(use) is some(id) { return ChartId(id) }

  bodies = @bodies
  body = bodies[use.function]
  chart = ChartId(@charts.size)
  given = if @is_only_for_host(use.function) {
    @subject.outline.shapes[use.function].numbers
  } else {
    0
  }

  var sites = List.filled(body.size, Site {})
  for pc, inexact in never_exact(@subject, body, given) {
    if body[pc].target() is some(target) {
      sites[pc].next_source = replace(edit sites[target].first_source, Pc(pc))
    }

    if body[pc] is :compute(_, left, _, right) and inexact is some(registers) {
      sites[pc].has_exact_operands =
        not registers.has(number(left)) and not registers.has(number(right))
    }

    @stale.push(SiteId { chart, pc: Pc(pc) })
  }

  @charts[use] = Chart { sites }
  chart
}

fn Relevance.update(edit self, id: SiteId) {
  bodies = @bodies
  body = bodies[@charts.key_at(id.chart).function]
  needs = @needs_before(id, body[id.pc]).union(@site(id).needs)
  if replace(edit @site(id).needs, needs) == needs { return }

  chart = @charts.value_at(id.chart)
  if id.pc == 0 { @stale.extend(chart.callers) }
  var source = chart.sites[id.pc].first_source
  while source != no_site {
    @stale.push(SiteId { ..id, pc: source })
    source = chart.sites[source].next_source
  }

  if id.pc > 0 { @stale.push(SiteId { ..id, pc: id.pc - 1 }) }
}

fn Relevance.needs_before(edit self, id: SiteId, instruction: Instruction) -> Needs {
  var needs = if instruction.falls_through() { @needs_at(id.chart, id.pc + 1) } else { Needs {} }
  var output: Need = :nothing
  if instruction.written() is some(to) {
    output = needs.of(to)
    needs.remove(to)
  }

  match instruction {
    :compute(_, left, :less | :equal, right)
        if output != :nothing and @site(id).has_exact_operands => {
      needs.add(number(left), :value)
      needs.add(number(right), :value)
    }
    :assign(_, source) => needs.add(source, output)
    :branch(branch) => needs.add(branch.tested, :truth)
    :leave(some(source)) => needs.add(source, @charts.key_at(id.chart).result)
    :call(call) if @subject.role(call.callee) == :helper =>
      @add_arguments(id, call, output, edit needs)
    :call(call) if not @subject.can_fail(call.callee) => return needs
    else => {}
  }

  // A call that fails hasn't written its result.
  target = instruction.target() else return needs
  needs.union(@needs_at(id.chart, target))
}

fn Relevance.add_arguments(edit self, id: SiteId, call: Call, result: Need, edit needs: Needs) {
  callee = @start_chart(Use { function: call.callee, result })
  if replace(edit @site(id).asked, result) != result { @charts.value_at(callee).callers.push(id) }
  parameters = @needs_at(callee, 0)
  for_each_argument(call, (argument, parameter) => needs.add(argument, parameters.of(parameter)))
}

// For each instruction that can be reached, the registers that no path there knows exactly. The
// first `given` numbers come from the host.
fn never_exact(subject: Subject, body: [Instruction], given: Int) -> List<Registers?> {
  var parameters = Registers {}
  for slot in 0..given { parameters.put(number(Slot(slot)), true) }

  var found = List<Registers?>.filled(body.size, none)
  var pending: List<(Pc, Registers)> = [(0, parameters)]
  while pending.pop() is some((pc, arriving)) {
    var inexact = arriving.within(found[pc] else arriving)
    if replace(edit found[pc], inexact) == inexact { continue }

    instruction = body[pc]
    if instruction is :branch(branch) { inexact.put(branch.tested, false) }
    if instruction.target() is some(target) { pending.push((target, inexact)) }
    if instruction.written() is some(to) {
      inexact.put(to, is_inexact(subject, instruction, inexact))
    }

    if instruction.falls_through() { pending.push((pc + 1, inexact)) }
  }

  found
}

// Whether what an instruction writes can't be known exactly.
fn is_inexact(subject: Subject, instruction: Instruction, inexact: Registers) -> Bool {
  match instruction {
    :constant(_, _) | :null(_) => false
    :compute(_, left, :less | :equal, right) =>
      inexact.has(number(left)) or inexact.has(number(right))
    :assign(_, source) => inexact.has(source)
    :call(call) => subject.role(call.callee) != :helper
    else => true
  }
}

// Visits each argument, along with the callee's register that it arrives in.
pub inline fn for_each_argument(call: Call, visit: fn(Register, Register)) {
  var handles = 0
  for position, argument in call.arguments {
    slot = if argument.kind == :handle { position } else { position - handles }
    visit(argument, Register { kind: argument.kind, slot: Slot(slot) })
    handles += Int(argument.kind == :handle)
  }
}
