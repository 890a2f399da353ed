import ./holders { only }
import ./listing

fn piece_of(body: Str) -> Piece {
  text = "export f();{body};import g(h0, h1, h2, n0) -> handle".replace(";", "\n")
  function = listing.parse(text).module.functions[0]
  shape = shape_of(function.linkage, function.signature)
  var piece = Piece {}
  piece.begin_function(Header { offset: 0, line: 0, instruction: 0, name: 0, shape })
  for pc, instruction in function.code { piece.add_instruction(u32(pc), instruction) }
  piece.finish(u32(function.code.size))
  piece
}

test "instructions that only work on numbers have no ops" {
  piece = piece_of("top:;h1 = h2;{"n0 = 1;store n0, n1;".repeat(40)}if n0 goto top;return")
  code = piece.code(0)
  expect code.size == 83 and code.op_count == 3
  expect code.op_at(0) == assign_op(1, 2)
  expect code.op_at(70) is none and code.op_index(70) == 1
  expect code.op_at(81) == Op { action: :fork, target: 0 }
}

test "a call that's too large for a word keeps all of its handles" {
  piece = piece_of("h9 = g(h7, h3, h7, n0);return")
  code = piece.code(0)
  op = code.op(0)
  expect op.handles == 3 and op.numbers == 1 and op.to == 9
  expect code.passed(op, only(7)) == only(0).union(only(2))
}
