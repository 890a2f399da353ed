// The screen finds out, on all cores, which exports the search could find a problem in.
//
// It sums up the helpers level by level, from those that call no others, and then walks each export
// once. It may suspect an export that's innocent, but never clears one that has a warning.
import cores
import graph
import parallel
import ./budget { Estimate }
import ./bytecode { FunctionId }
import ./call_order { CallOrder }
import ./holders { Holders }
import ./modes { Lane, Lanes, ModeId, Summaries, Summary, TooHard, every_lane, just, null_only }
import ./modes { Overlap, Numbering, lane_of, value_in }
import ./search { Context, Ending, Exit }
import ./skimmer { Digests, Skimmer }
import ./subject { Subject }
import ./unfolding { VariantId }
import ./walker { Call, CallLog, Job, Walker }

part lookups

// The first mode of its function's group is `group`. Its calls end at `calls_end`, and start where
// the last mode's end.
data Mode {
  function: FunctionId,
  group: ModeId,
  calls_end: u32 = 0,
  facts: u32 = 0,
  loans: u32 = 0,
}

pub type Screening {
  subject: read Subject,
  may_end: Lanes,
  pub readonly max_effort: Int,
  first_modes: List<ModeId>,  // For each function.
  first_helper_mode: ModeId = 0,
  numbering: Numbering,
  summaries: Summaries,
  modes: List<Mode> = [],
  calls: List<Call> = [],
  // The suspect exports, in order. Two that may meet trouble in the same function share a list.
  pub readonly suspects: List<List<FunctionId>> = [],
}

// An export that only the host calls needs no summary, and so has no modes.
const no_mode: ModeId = u32.max_value()

// How many functions a core takes at a time.
pub const default_batch_size = 256

// A walk that meets an overlap with no mode can't tell what that call does. Then all that the round
// yields is those overlaps, and the screen starts again with modes for them.
type Round = complete(Screening) | needs(List<Overlap>)

// Each round finds the overlaps that are one call deeper.
const max_rounds = 32

// Fails unless it's sure that a search of the whole module would stay within its budget.
pub fn screen(
  subject: Subject,
  spare_facts: Size,
  batch_size: Int = default_batch_size,
) -> Screening fails TooHard {
  claim if succeeds {
    last screen_round(subject: screened) returned :complete(screening)
      and identical(screened, subject)
      and result.suspects == screening.suspects
  }

  var numbering = Numbering()
  for _ in 0..max_rounds {
    match screen_round(subject, numbering, spare_facts, batch_size) {
      :complete(screening) => return screening
      :needs(overlaps) => for overlap in overlaps { numbering.add(overlap) }
    }
  }

  fail TooHard {}
}

fn screen_round(subject: Subject, numbering: Numbering, spare_facts: Size, batch_size: Int) -> Round
    fails TooHard {
  from subject

  // No export is skipped. Each is either cleared or a suspect.
  claim every id in 0..subject.outline.shapes.size {
    if succeeds and result is :complete(screened) and is_export(subject, id) {
      (any list in screened.suspects {
        any suspect in list { suspect == id }
      }) or has_cleared(id)
    }
  }

  // No suspect is lost between the cores.
  claim if succeeds and result is :complete(screened) {
    every Screening.walk_export_batch returned batch {
      every suspect in batch.suspects {
        any list in screened.suspects { list.has(suspect.0) }
      }
    }
  }

  if subject.protocol.states.size > modes.max_states { fail TooHard {} }
  may_end = modes.may_end_in(subject.protocol)
  first_modes = List.filled(subject.outline.shapes.size, no_mode)
  max_effort = budget.max_effort(subject.outline)
  var screening = Screening {
    subject,
    may_end,
    max_effort,
    first_modes,
    numbering,
    summaries: Summaries(0),
  }

  screening.add_imports()
  new_in_helpers = screening.add_helpers(CallOrder(subject.outline), batch_size)

  var tally = screening.walk_exports(4 * batch_size)
  screening.lend_down(edit tally)
  screening.tally_helpers(edit tally)
  if not tally.estimate.is_within(spare_facts) { fail TooHard {} }

  new_overlaps = new_in_helpers + tally.new_overlaps
  if not new_overlaps.is_empty() { return :needs(new_overlaps) }

  screening.suspects = grouped(tally.suspects.sorted(), edit tally.related)
  :complete(screening)
}

fn grouped(exports: [FunctionId], edit related: graph.UnionFind) -> List<List<FunctionId>> {
  claim every export in exports {
    any list in result { list.has(export) }
  }

  var by_root = Map<Size, List<FunctionId>>()
  for at, export in exports {
    invariant every done in exports[..at] {
      any _, list in by_root { list.has(done) }
    }

    by_root.get_or_insert(related.find(export), []).push(export)
  }

  by_root.values()
}

inline fn Screening.mode_count(self, function: FunctionId) -> u32 {
  @numbering.mode_count(function, @subject.outline.shapes[function].handles)
}

fn Screening.add_imports(edit self) {
  subject = @subject
  for function, role in subject.imports {
    shape = subject.outline.shapes[function]
    is_dead_end = subject.is_dead_end(function)
    @first_modes[function] = @summaries.end()
    for index in 0..@mode_count(function) {
      summary = modes.import_summary(subject.protocol, role, shape, index > 0)
      @summaries.push(if is_dead_end { Summary { is_dead_end } } else { summary })
      @modes.push(Mode { function, group: @first_modes[function] })
    }
  }

  @first_helper_mode = @summaries.end()
}

// What was found about the modes of some consecutive groups.
data Batch { summaries: Summaries, modes: List<Mode> = [], log: CallLog = CallLog {} }

// Returns the overlaps that it met, and that have no mode yet.
fn Screening.add_helpers(edit self, order: CallOrder, batch_size: Int) -> List<Overlap> {
  levels = order.level_starts
  var next_mode = @first_helper_mode
  for group in 0..levels[levels.size - 1] {
    for function in order.group(group) {
      @first_modes[function] = next_mode
      next_mode += @mode_count(function)
    }
  }

  @modes.reserve_exact(next_mode)
  @calls.reserve(3 * order.call_count)
  var level = 0, new_overlaps = List<Overlap>()
  while level + 1 < levels.size {
    // A batch is done in order, so several small levels can share one.
    start = levels[level]
    level += 1
    while levels.get(level + 1) is some(later) and later - start <= batch_size { level += 1 }

    end = levels[level]
    batches = parallel.filled_by((end - start).ceil_div(batch_size), number => {
      first = start + number * batch_size
      @sum_up(order, first, min(first + batch_size, end))
    })

    for batch in batches {
      @summaries.extend(batch.summaries)
      for mode in batch.modes {
        @modes.push(Mode { ..mode, calls_end: u32(@calls.size + mode.calls_end) })
      }

      @calls.extend(batch.log.calls)
      new_overlaps.extend(batch.log.new_overlaps)
    }
  }

  new_overlaps
}

fn Screening.sum_up(self, order: CallOrder, first_group: Int, end_group: Int) -> Batch {
  var batch = Batch { summaries: Summaries(@first_modes[order.group(first_group)[0]]) }
  @subject.outline.prefetch(order.groups(first_group, end_group))
  var walker = Walker()
  for group in first_group..end_group { @sum_up_group(order.group(group), edit walker, edit batch) }
  batch.log = take walker.log
  batch
}

// A recursive group starts out with no exits, and is walked until its summaries stop growing. Only
// then can its traps be told, so if it may have any, it's walked until those stop growing too.
fn Screening.sum_up_group(self, functions: [FunctionId], edit walker: Walker, edit batch: Batch) {
  outline = @subject.outline
  group = batch.summaries.end()
  for function in functions {
    walker.allow(outline.code(function))
    batch.summaries.push_empty(@mode_count(function))
  }

  first_call = walker.log.calls.size
  var seeks_traps = false
  loop {
    var has_changed = false, may_trap = false
    for function in functions {
      shape = outline.shapes[function]
      for index in 0..@mode_count(function) {
        job = @job_for(function, batch.summaries)
        parameters = @numbering.holders_in(function, shape.handles, index)
        if index == 0 { walker.walk_own(job) } else { walker.walk_lent(job, parameters) }
        if seeks_traps { walker.find_traps(job, parameters) }

        may_trap |= walker.may_trap(job)
        has_changed |= batch.summaries.update(@first_modes[function] + index, walker.summary)
        batch.modes.push(Mode {
          function,
          group,
          calls_end: u32(walker.log.calls.size),
          facts: u32.of(walker.cost.facts) else fail TooHard {},
          loans: u32.of(walker.cost.loans) else fail TooHard {},
        })
      }
    }

    if not has_changed or walker.log.calls[first_call..].all(call => call.callee < group) {
      if seeks_traps or not may_trap { return }
      seeks_traps = true
    }

    walker.log.calls.truncate(first_call)
    batch.modes.truncate(group - batch.summaries.first)
  }
}

inline fn Screening.job_for(self, function: FunctionId, recent: Summaries) -> Job {
  Job {
    shape: @subject.outline.shapes[function],
    code: @subject.outline.code(function),
    may_end: @may_end,
    first_modes: @first_modes,
    first_helper_mode: @first_helper_mode,
    numbering: @numbering,
    earlier: @summaries,
    recent,
  }
}

type Tally {
  lent: List<Lanes>,  // For each mode, the lanes that it's called in.
  estimate: Estimate = Estimate {},
  suspects: List<FunctionId> = [],
  new_overlaps: List<Overlap> = [],
  related: graph.UnionFind,  // Joins each function to those that it calls and meets trouble in.
}

// What was found about some consecutive exports.
data ExportBatch {
  log: CallLog = CallLog {},
  estimate: Estimate = Estimate {},
  suspects: List<(FunctionId, List<Call>)> = [],
}

fn Screening.walk_exports(self, batch_size: Int) -> Tally {
  require batch_size > 0
  claim every id in 0..@first_modes.size {
    if succeeds and is_export(@subject, id) {
      (any suspect in result.suspects { suspect == id }) or has_cleared(id)
    }
  }

  claim if succeeds {
    every Screening.walk_export_batch returned batch {
      every suspect in batch.suspects { result.suspects.has(suspect.0) }
    }
  }

  count = @first_modes.size
  digests = Digests(@summaries)
  firsts = List.filled_by(count.ceil_div(batch_size), number => number * batch_size)
  prove every id in 0..count {
    any first in firsts { first <= id < first + batch_size }
  } by {
    prove id / batch_size < firsts.size
    prove firsts[id / batch_size] <= id < firsts[id / batch_size] + batch_size
  }

  total = cores.fold(
    firsts,
    :in_order,
    Tally { lent: List.filled(@modes.size, 0), related: graph.UnionFind() },
    first => @walk_export_batch(digests, first, min(first + batch_size, count)),
    (edit tally, take batch) => @tally_batch(batch, edit tally),
  )

  prove every start in firsts {
    any Screening.walk_export_batch(first: low, end: high) returned _ {
      low == start and high == min(start + batch_size, count)
    }
  }

  prove every Screening.walk_export_batch(first: low, end: high) returned batch {
    every id in low..high {
      if is_export(@subject, id) {
        (any suspect in batch.suspects { suspect.0 == id }) or has_cleared(id)
      }
    }
  }

  prove every Screening.walk_export_batch returned batch {
    every suspect in batch.suspects { total.suspects.has(suspect.0) }
  }

  total
}

fn Screening.tally_batch(self, batch: ExportBatch, edit tally: Tally) {
  claim tally.suspects == old tally.suspects + batch.suspects.map(suspect => suspect.0)

  for call in batch.log.calls { tally.lent[call.callee] |= call.cases.lanes }
  tally.estimate.add(batch.estimate)
  tally.new_overlaps.extend(batch.log.new_overlaps)
  for (export, calls) in batch.suspects {
    tally.suspects.push(export)
    @note_trouble(export, calls, every_lane, edit tally)
  }
}

fn Screening.walk_export_batch(self, digests: Digests, first: Int, end: Int) -> ExportBatch {
  claim every id in first..end {
    if succeeds and is_export(@subject, id) {
      (any suspect in result.suspects { suspect.0 == id }) or has_cleared(id)
    }
  }

  var batch = ExportBatch {}, walker = Walker(), skimmer = Skimmer()
  none_recent = Summaries(@summaries.end())
  for export in FunctionId(first)..FunctionId(end) {
    if @subject.outline.shapes[export].linkage != :exported { continue }
    first_call = walker.log.calls.size
    if not @clears(export, none_recent, digests, edit skimmer, edit walker, edit batch.estimate) {
      batch.suspects.push((export, copy walker.log.calls[first_call..]))
    }
  }

  batch.log = take walker.log
  batch
}

spec fn is_export(subject: Subject, id: Int) -> Bool {
  subject.outline.shapes.get(id)?.linkage == :exported
}

spec fn has_cleared(id: Int) -> Bool {
  any Screening.clears(export: cleared) returned true { cleared == id }
}

inline fn Screening.clears(
  self,
  export: FunctionId,
  recent: Summaries,
  digests: Digests,
  edit skimmer: Skimmer,
  edit walker: Walker,
  edit estimate: Estimate,
) -> Bool {
  // It takes the skimmer's word, or that of a walk that met no trouble.
  claim if succeeds and result {
    if @first_modes[export] != no_mode {
      @summaries.of(@first_modes[export]).troubled == 0
    } else {
      Skimmer.clear returned some(_)
        or (Walker.walk_own returned _ and walker.summary.troubled == 0)
    }
  }

  // One that the module calls has been walked along with the helpers.
  if @first_modes[export] != no_mode { return @summaries.of(@first_modes[export]).troubled == 0 }

  job = @job_for(export, recent)
  if not @modes.is_empty() and skimmer.clear(job, digests, edit walker.log.calls) is some(cost) {
    estimate.add(budget.estimate(job.code.size, cost.facts, cost.loans, 0))
    return true
  }

  walker.allow(job.code)
  walker.walk_own(job)
  if walker.may_trap(job) { walker.find_traps(job, Holders {}) }
  estimate.add(budget.estimate(job.code.size, walker.cost.facts, walker.cost.loans, 0))
  walker.summary.troubled == 0
}

fn Screening.note_trouble(
  self,
  function: FunctionId,
  calls: [Call],
  lanes: Lanes,
  edit tally: Tally,
) {
  for call in calls {
    if call.cases.now(lanes) & @summaries.of(call.callee).troubled != 0 {
      callee = @modes[call.callee].function
      _ = tally.related.union(@subject.original_of(function), @subject.original_of(callee))
    }
  }
}

inline fn Screening.calls_of(self, mode: Int) -> [Call] {
  @calls[(if mode == 0 { 0 } else { @modes[mode - 1].calls_end })..@modes[mode].calls_end]
}

inline fn Screening.is_first_mode(self, mode: Int) -> Bool {
  mode == 0 or @modes[mode - 1].function != @modes[mode].function
}

// Passes the lanes that each mode is called in down to its callees. It takes every first mode as
// called.
fn Screening.lend_down(self, edit tally: Tally) {
  var grown = List<ModeId>()
  for sweep in reverse @first_helper_mode..ModeId(@modes.size) {
    if @is_first_mode(sweep) { tally.lent[sweep] = every_lane }
    var mode = sweep
    loop {
      for call in @calls_of(mode) {
        before = tally.lent[call.callee]
        tally.lent[call.callee] |= call.cases.now(tally.lent[mode])
        if call.callee >= sweep and tally.lent[call.callee] != before { grown.push(call.callee) }
      }

      mode = grown.pop() else break
    }
  }
}

fn Screening.tally_helpers(self, edit tally: Tally) {
  claim every export in old tally.suspects { tally.suspects.has(export) }

  outline = @subject.outline
  for id, first in @first_modes {
    if first == no_mode or first < @first_helper_mode { continue }
    function = FunctionId(id)
    var facts = 0, loans = 0, contexts = 0
    for mode in first..first + @mode_count(function) {
      searches = if mode == first { 1 } else { tally.lent[mode].count_ones() }
      facts += searches * @modes[mode].facts
      loans += searches * @modes[mode].loans
      contexts += searches
      troubled = tally.lent[mode] & @summaries.of(mode).troubled
      if troubled == 0 { continue }
      @note_trouble(function, @calls_of(mode), troubled, edit tally)
    }

    tally.estimate.add(budget.estimate(outline.code(function).size, facts, loans, contexts - 1))
  }
}
