// Matches a module's imports with the protocol's calls, by name.
import ./bytecode { FunctionId }
import ./outline { Outline }
import ./protocol { CallId, Protocol }
import ./pieces

// What a call of a function means to the checker.
pub type Role =
  | helper                   // Its code is in the module.
  | governed(CallId)         // It's an import that has a column in the table.
  | foreign(can_fail: Bool)  // It's any other import. It may do anything with a handle.

// An import whose signature doesn't suit its column.
pub data Mismatch { name: Text, opens: Bool }

Mismatch is Shown {
  fn text(self) -> Text {
    if @opens {
      "the table says that `{@name}` opens a handle, so it has to return one and take none"
    } else {
      "the table says that `{@name}` acts on a handle, so it has to take one and return none"
    }
  }
}

// Returns each import's role. Any other function is a helper.
pub fn match_imports(
  protocol: Protocol,
  outline: Outline,
  never_fails: Set<Text>,
) -> Map<FunctionId, Role> fails Mismatch {
  claim every function: FunctionId {
    if succeeds and function < outline.shapes.size {
      is_role(result.get(function) else :helper, protocol, outline, function, never_fails)
    }
  }

  var columns = Map<Text, CallId>(), imports = Map<FunctionId, Role>()
  for id, call in protocol.calls {
    invariant every name, column in columns { protocol.calls.get(column)?.name == name }
    invariant every done in 0..id { columns.has(protocol.calls[done].name) }

    columns[call.name] = CallId(id)
  }

  for id, shape in outline.shapes {
    invariant every function: FunctionId {
      if function < id {
        is_role(imports.get(function) else :helper, protocol, outline, function, never_fails)
      } else {
        not imports.has(function)
      }
    }

    if shape.linkage == :imported {
      name = outline.name(FunctionId(id))
      imports[FunctionId(id)] = role_of(name, shape, protocol, columns, never_fails)
    }
  }

  imports
}

pub spec fn is_role(
  role: Role,
  protocol: Protocol,
  outline: Outline,
  function: FunctionId,
  never_fails: Set<Text>,
) -> Bool {
  if outline.shapes[function].linkage != :imported { return role == :helper }
  name = outline.name(function)
  match role {
    :helper => false
    :governed(id) => protocol.calls.get(id)?.name == name
    :foreign(can_fail) => can_fail != never_fails.has(name)
      and every call in protocol.calls { call.name != name }
  }
}

fn role_of(
  name: Str,
  shape: pieces.Shape,
  protocol: Protocol,
  columns: Map<Text, CallId>,
  never_fails: Set<Text>,
) -> Role {
  id = columns.get(name) else return :foreign(can_fail: not never_fails.has(name))
  opens = protocol.calls[id].effect is :opens(_)
  handles = if opens { 0 } else { 1 }
  if shape.handles != handles or (shape.output == :handle) != opens {
    fail Mismatch { name, opens }
  }

  :governed(id)
}
