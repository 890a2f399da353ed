// The plain way to find the live registers.
import ../bytecode { Instruction, Pc, Register }
import ../holders { Holders }

pub fn live_registers(code: [Instruction]) -> List<Holders> {
  var live = List.filled(code.size, Holders {})

  // The instructions that jump to each one, as linked lists. Each is added as the sweep passes it.
  var first_source = List<Pc?>.filled(code.size, none)
  var next_source = List<Pc?>.filled(code.size, none)
  var stale = List<Pc>()
  for sweep in reverse 0..code.size {
    if code[sweep].target() is some(target) {
      next_source[sweep] = replace(edit first_source[target], Pc(sweep))
    }

    // A set only grows, so an instruction is revisited at most 64 times for each edge out of it.
    stale.push(Pc(sweep))
    while stale.pop() is some(pc) {
      updated = live_before(code[pc], pc, live)
      if updated == live[pc] { continue }
      live[pc] = updated
      if pc > sweep { stale.push(pc - 1) }
      var source = first_source[pc]
      while source is some(jumper) {
        stale.push(jumper)
        source = next_source[jumper]
      }
    }
  }

  live
}

fn live_before(instruction: Instruction, pc: Pc, live: [Holders]) -> Holders {
  after = if instruction.falls_through() { live[pc + 1] } else { Holders {} }
  match instruction {
    :constant(_, _) | :compute(_, _, _, _) | :raise => after
    :null(slot) => written(after, Register { kind: :handle, slot })
    :assign(to, source) => with_read(written(after, to), source)
    :load(to, _) => written(after, to)
    :store(_, source) => with_read(after, source)
    :jump(target) => live[target]
    :branch(branch) => with_read(after.union(live[branch.target]), branch.tested)
    :leave(result) => if result is some(source) { with_read(after, source) } else { after }
    :call(call) => {
      var before = if call.result is some(to) { written(after, to) } else { after }
      if call.handler is some(handler) { before = before.union(live[handler]) }
      for argument in call.arguments { before = with_read(before, argument) }
      before
    }
  }
}

fn written(live: Holders, register: Register) -> Holders { live.after_write(register, false) }

fn with_read(live: Holders, register: Register) -> Holders { live.after_write(register, true) }
