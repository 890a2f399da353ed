const h0 = Register { kind: :handle, slot: 0 }
const n0 = Register { kind: :number, slot: 0 }

// Function 0 takes a handle and a number, and returns a handle. Function 1 has the given code.
fn functions_with(take code: List<Instruction>) -> List<Function> {
  helper = Signature { handles: 1, numbers: 1, result: :handle }
  plain = Signature { handles: 0, numbers: 0, result: none }
  [
    Function { name: "helper", linkage: :imported, signature: helper, code: [] },
    Function { name: "main", linkage: :exported, signature: plain, code },
  ]
}

fn defect_of(instruction: Instruction) -> Defect? {
  _ = Module(functions_with([instruction, :leave(none)])) catch e { return e.defect }
  none
}

test "each instruction's operands have to fit" {
  call = Call { callee: 0, arguments: [h0, n0], result: h0, handler: 1 }
  expect defect_of(:call(call)) is none
  expect defect_of(:call(Call { ..call, callee: 2 })) == :bad_callee
  expect defect_of(:call(Call { ..call, arguments: [h0] })) == :bad_arguments
  expect defect_of(:call(Call { ..call, arguments: [n0, h0] })) == :bad_arguments
  expect defect_of(:call(Call { ..call, result: none })) == :bad_result
  expect defect_of(:call(Call { ..call, result: n0 })) == :bad_result
  expect defect_of(:call(Call { ..call, handler: 2 })) == :bad_target
  expect defect_of(:jump(2)) == :bad_target
  expect defect_of(:branch(Branch { tested: n0, jumps_if_set: true, target: 2 })) == :bad_target
  expect defect_of(:assign(n0, h0)) == :mixed_kinds
  expect defect_of(:leave(h0)) == :bad_return
}

test "control can't run off the end of a function" {
  expect Module(functions_with([])) fails Malformed { defect: :open_end, .. }
  expect Module(functions_with([:null(0)])) fails Malformed { defect: :open_end, .. }
  expect Module(functions_with([:jump(0)])) succeeds
}

test "a module needs an export, and plain names that differ" {
  functions = functions_with([:raise])
  host = functions[0]
  main = functions[1]
  expect Module([host]) fails Malformed { defect: :no_exports, .. }
  expect Module([main, main]) fails Malformed { defect: :repeated_name, .. }
  expect Module([Function { ..main, name: "a\nb" }]) fails Malformed { defect: :bad_name, .. }
  expect Module([Function { ..main, linkage: :imported }]) fails Malformed {
    defect: :import_code,
    ..,
  }
}
