// Works out, from the code alone, which values can still decide a branch at each instruction.
//
// The rest are forgotten, so that paths which differ only in those come together again. A value is
// needed if it can get to a branch by copies, comparisons, arguments and results.
import parallel
import ./bytecode { Call, FunctionId, Instruction, Pc, Register, Slot }
import ./exactness { Entry, Exactness }
import ./knowledge { Need, Needs, number }
import ./subject { Subject }

// A function, and how much its caller needs of its result.
pub data Use { function: FunctionId, result: Need }

data SiteId { use: Use, pc: Pc }

const no_site: Pc = u32.max_value()

// The instructions that jump to one are linked from its `first_source`.
data Site {
  needs: Needs = Needs {},
  first_source: Pc = no_site,
  next_source: Pc = no_site,
  asked: Need? = none,  // At a call of a helper, the use of it that was last looked up.
  is_stale: Bool = true,
}

// The needs in one use of a function. The first site's are repeated here, which saves each call a
// cache miss. Until the chart is settled, it has the calls whose arguments depend on them.
type Chart {
  at_start: Needs = Needs {},
  sites: List<Site> = [],
  callers: List<SiteId> = [],
  is_settled: Bool = false,
}

pub type Relevance {
  subject: read Subject,
  bodies: [List<Instruction>],
  called_exports: Set<FunctionId>,
  // For each function, the comparisons whose operands may both be exact.
  comparisons: List<List<Bool>> = [],
  charts: List<[Chart; 3]>,  // For each function and need. Each is empty until it's asked for.
  unsettled: List<Use> = [],
  stale: List<SiteId> = [],
}

pub fn Relevance.new(subject: Subject, bodies: [List<Instruction>]) -> Relevance {
  var relevance = Relevance {
    subject,
    bodies,
    called_exports: Set.of(subject.outline.called_exports),
    charts: List.filled_by(bodies.size, _ => [Chart {}, Chart {}, Chart {}]),
  }

  functions = List.filled_by(bodies.size, id => FunctionId(id))
  callable =
    functions.filter(id => not bodies[id].is_empty() and not relevance.is_only_for_host(id))
  exact = Exactness(subject, bodies, callable)
  comparisons = parallel.map(functions, function => {
    exact.comparisons(Entry {
      function,
      has_exact_argument: not relevance.is_only_for_host(function),
    })
  })

  relevance.comparisons = comparisons
  relevance
}

// Works out the needs in a use if that hasn't been done, and returns those at its start.
pub fn Relevance.settle(edit self, use: Use) -> Needs {
  @start_chart(use)

  // Needs only grow, so each site changes at most twice for each register.
  while @stale.pop() is some(site) { @update(site) }
  while @unsettled.pop() is some(settled) {
    @chart(settled).is_settled = true
    @chart(settled).callers = []
  }

  @chart(use).at_start
}

pub inline fn Relevance.needs_at(self, use: Use, pc: Pc) -> Needs { @chart(use).sites[pc].needs }

// Frees a chart, unless a call may still ask for it.
pub fn Relevance.release(edit self, use: Use) {
  if @is_only_for_host(use.function) { @chart(use) = Chart {} }
}

fn Relevance.is_only_for_host(self, function: FunctionId) -> Bool {
  @subject.outline.shapes[function].linkage == :exported and not @called_exports.has(function)
}

inline fn Relevance.chart(self, use: Use) -> edit Chart { @charts[use.function][Int(use.result)] }

inline fn Relevance.site(self, id: SiteId) -> edit Site { @chart(id.use).sites[id.pc] }

fn Relevance.start_chart(edit self, use: Use) {
  if not @chart(use).sites.is_empty() { return }

  bodies = @bodies
  body = bodies[use.function]
  var sites = List.filled(body.size, Site {})
  for pc, instruction in body {
    if instruction.target() is some(target) {
      sites[pc].next_source = replace(edit sites[target].first_source, Pc(pc))
    }

    @stale.push(SiteId { use, pc: Pc(pc) })
  }

  @chart(use).sites = sites
  @unsettled.push(use)
}

fn Relevance.update(edit self, id: SiteId) {
  bodies = @bodies
  body = bodies[id.use.function]
  @site(id).is_stale = false
  needs = @needs_before(id, body[id.pc]).union(@site(id).needs)
  if replace(edit @site(id).needs, needs) == needs { return }

  var source = @site(id).first_source
  while source != no_site {
    @mark_stale(SiteId { ..id, pc: source })
    source = @site(SiteId { ..id, pc: source }).next_source
  }

  if id.pc > 0 { return @mark_stale(SiteId { ..id, pc: id.pc - 1 }) }
  @chart(id.use).at_start = needs
  for index in 0..@chart(id.use).callers.size { @mark_stale(@chart(id.use).callers[index]) }
}

inline fn Relevance.mark_stale(edit self, id: SiteId) {
  if not replace(edit @site(id).is_stale, true) { @stale.push(id) }
}

fn Relevance.needs_before(edit self, id: SiteId, instruction: Instruction) -> Needs {
  var needs = if instruction.falls_through() { @needs_at(id.use, id.pc + 1) } else { Needs {} }
  use = id.use
  var output: Need = :nothing
  if instruction.written() is some(to) {
    output = needs.of(to)
    needs.remove(to)
  }

  match instruction {
    :compute(_, left, _, right) if output != :nothing and @comparisons[use.function][id.pc] => {
      needs.add(number(left), :value)
      needs.add(number(right), :value)
    }
    :assign(_, source) => needs.add(source, output)
    :branch(branch) => needs.add(branch.tested, :truth)
    :leave(some(source)) => needs.add(source, use.result)
    :call(call) if @subject.role(call.callee) == :helper =>
      @add_arguments(id, call, output, edit needs)
    :call(call) if not @subject.can_fail(call.callee) => return needs
    else => {}
  }

  // A call that fails hasn't written its result.
  target = instruction.target() else return needs
  needs.union(@needs_at(id.use, target))
}

fn Relevance.add_arguments(edit self, id: SiteId, call: Call, result: Need, edit needs: Needs) {
  callee = Use { function: call.callee, result }
  @start_chart(callee)
  is_new_use = replace(edit @site(id).asked, result) != result
  if is_new_use and not @chart(callee).is_settled { @chart(callee).callers.push(id) }
  parameters = @chart(callee).at_start
  for_each_argument(call, (argument, parameter) => needs.add(argument, parameters.of(parameter)))
}

// Visits each argument, along with the callee's register that it arrives in.
pub inline fn for_each_argument(call: Call, visit: fn(Register, Register)) {
  var handles = 0
  for position, argument in call.arguments {
    slot = if argument.kind == :handle { position } else { position - handles }
    visit(argument, Register { kind: argument.kind, slot: Slot(slot) })
    handles += Int(argument.kind == :handle)
  }
}
