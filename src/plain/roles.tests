// A whole Module, with its imports matched to the protocol's calls.
import ../bytecode { Function, Module }
import ../protocol { CallId, Protocol }

// What a call of a function means to the checker.
pub type Role =
  | helper            // Its code is in the module.
  | governed(CallId)  // It's an import that has a column in the table.
  | foreign           // It's any other import. It may do anything with a handle.

// A module, and the protocol that it has to follow. `roles` has an entry for each function.
pub type Subject {
  pub readonly protocol: Protocol,
  pub readonly module: Module,
  pub readonly roles: List<Role>,
  pub readonly never_fails: List<Text>,
}

// An import whose signature doesn't suit its column.
pub data Mismatch { name: Text, opens: Bool }

Mismatch is Shown {
  fn text(self) -> Text {
    if @opens {
      "the table says that `{@name}` opens a handle, so it has to return one and take none"
    } else {
      "the table says that `{@name}` acts on a handle, so it has to take one and return none"
    }
  }
}

pub fn Subject.new(
  take protocol: Protocol,
  take module: Module,
  take never_fails: List<Text> = [],
) -> Subject fails Mismatch {
  var columns = Map<Text, CallId>()
  for id, call in protocol.calls { columns[call.name] = CallId(id) }
  roles = module.functions.map(function => role_of(function, protocol, columns))
  Subject { protocol, module, roles, never_fails }
}

fn role_of(function: Function, protocol: Protocol, columns: Map<Text, CallId>) -> Role {
  if function.linkage != :imported { return :helper }
  id = columns.get(function.name) else return :foreign
  opens = protocol.calls[id].effect is :opens(_)
  handles = if opens { 0 } else { 1 }
  if function.signature.handles != handles or (function.signature.result == :handle) != opens {
    fail Mismatch { name: function.name, opens }
  }

  :governed(id)
}
