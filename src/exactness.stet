// Works out, from the code alone, which numbers no path knows exactly. A comparison with one of
// those is unknown, whatever it's compared with.
import ./bytecode { FunctionId, Instruction, Pc, Slot }
import ./knowledge { Registers, number }
import ./subject { Subject }

// A function, and whether any of the numbers that it's passed may be exact.
pub data Entry { function: FunctionId, has_exact_argument: Bool }

pub type Exactness {
  subject: read Subject,
  bodies: [List<Instruction>],
  exact_results: Set<Entry> = Set(),  // The entries whose result may be exact.
}

// For each instruction that has been reached, the registers that no path there knows exactly.
type Survey { found: List<Registers?>, pending: List<(Pc, Registers)> }

// `callable` has the functions that the module's own code may call. Each result is taken as inexact
// until a path shows otherwise, and then its callers are surveyed again from that call on.
pub fn Exactness.new(
  subject: Subject,
  bodies: [List<Instruction>],
  callable: [FunctionId],
) -> Exactness {
  var exactness = Exactness { subject, bodies }, surveys = Map<Entry, Survey>()
  var callers = Map<FunctionId, List<(Entry, Pc)>>()
  for function in callable {
    shape = subject.outline.shapes[function]
    if shape.output != :number { continue }
    for has_exact_argument in [false, true] {
      if has_exact_argument and shape.numbers == 0 { continue }
      entry = Entry { function, has_exact_argument }
      surveys[entry] = exactness.start(entry)
      for pc, instruction in bodies[function] {
        if instruction is :call(call) and call.result is not none {
          callers.get_or_insert(call.callee, []).push((entry, Pc(pc)))
        }
      }
    }
  }

  var unfinished = surveys.keys()
  while unfinished.pop() is some(entry) {
    edit survey = surveys.get(entry) else panic("each was started")
    if not exactness.finish(edit survey, entry) or not exactness.exact_results.add(entry) {
      continue
    }

    for (caller, pc) in callers.get(entry.function) else [] {
      edit again = surveys.get(caller) else panic("each was started")
      if again.found[pc].take() is some(inexact) { again.pending.push((pc, inexact)) }
      unfinished.push(caller)
    }
  }

  exactness
}

// For each instruction, whether it's a comparison whose operands may both be exact.
pub fn Exactness.comparisons(self, entry: Entry) -> List<Bool> {
  body = @bodies[entry.function]
  if body.is_empty() { return [] }
  var survey = @start(entry)
  _ = @finish(edit survey, entry)
  List.filled_by(body.size, pc => {
    body[pc] is :compute(_, _, _, _)
      and survey.found[pc] is some(inexact)
      and not @is_inexact(body[pc], inexact)
  })
}

fn Exactness.start(self, entry: Entry) -> Survey {
  var parameters = Registers {}
  for slot in 0..@subject.outline.shapes[entry.function].numbers {
    parameters.put(number(Slot(slot)), not entry.has_exact_argument)
  }

  Survey { found: List.filled(@bodies[entry.function].size, none), pending: [(0, parameters)] }
}

// Follows what's pending, and returns whether that came to a result that may be exact.
fn Exactness.finish(self, edit survey: Survey, entry: Entry) -> Bool {
  body = @bodies[entry.function]
  var returns_exact = false
  while survey.pending.pop() is some((pc, arriving)) {
    var inexact = arriving.within(survey.found[pc] else arriving)
    if replace(edit survey.found[pc], inexact) == inexact { continue }

    instruction = body[pc]
    if instruction is :leave(some(source)) { returns_exact |= not inexact.has(source) }
    if instruction is :branch(branch) { inexact.put(branch.tested, false) }
    if instruction.target() is some(target) { survey.pending.push((target, inexact)) }
    if instruction.written() is some(to) { inexact.put(to, @is_inexact(instruction, inexact)) }
    if instruction.falls_through() { survey.pending.push((pc + 1, inexact)) }
  }

  returns_exact
}

// Whether what an instruction writes can't be known exactly.
fn Exactness.is_inexact(self, instruction: Instruction, inexact: Registers) -> Bool {
  match instruction {
    :constant(_, _) | :null(_) => false
    :compute(_, left, :less | :equal, right) =>
      inexact.has(number(left)) or inexact.has(number(right))
    :assign(_, source) => inexact.has(source)
    :call(call) => {
      has_exact_argument =
        call.arguments.any(argument => argument.kind == :number and not inexact.has(argument))
      not @exact_results.has(Entry { function: call.callee, has_exact_argument })
    }
    else => true
  }
}
