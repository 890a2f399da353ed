// What's being checked, and the ways that it's prepared for the screen and the search.
import ./bytecode { FunctionId, Instruction }
import ./flattening { Copies }
import ./modes
import ./outline { Outline }
import ./protocol { Protocol }
import ./roles { Mismatch, Role, is_role }
import ./unfolding { Variant, VariantId }

// A module, and the protocol that it has to follow.
pub type Subject {
  pub readonly protocol: Protocol,
  pub readonly outline: Outline,
  pub readonly imports: Map<FunctionId, Role>,
  pub readonly variants: List<Variant> = [],  // There are none unless its flags are followed.
  pub readonly copies: Copies = Copies(),     // There are none unless it has been flattened.
}

pub fn Subject.new(
  take protocol: Protocol,
  take outline: Outline,
  never_fails: Set<Text> = Set(),
) -> Subject fails Mismatch {
  claim if succeeds {
    identical(result.protocol, old protocol) and identical(result.outline, old outline)
  }

  // Whether an import can fail is up to the table if it has a column, and else up to `never_fails`.
  claim every function: FunctionId {
    if succeeds and function < result.outline.shapes.size {
      is_role(result.role(function), result.protocol, result.outline, function, never_fails)
    }
  }

  imports = roles.match_imports(protocol, outline, never_fails)
  Subject { protocol, outline, imports }
}

// If the table is too large for the screen, this leaves just the states that the module's calls can
// lead to.
pub fn Subject.drop_unused_states(edit self) {
  if @protocol.states.size <= modes.null_lane { return }

  var is_called = List.filled(@outline.shapes.size, false)
  for function in 0..FunctionId(@outline.shapes.size) {
    code = @outline.code(function)
    for index in 0..code.op_count {
      op = code.op(index)
      if op.action == :call { is_called[op.callee] = true }
    }
  }

  made = @imports.filter_map(
    (import_id, role) => if is_called[import_id] and role is :governed(id) { id } else { none }
  )
  @protocol = @protocol.narrowed_to(made)
}

// Leaves just the paths that agree with what's known. `bodies` has each function's instructions.
pub fn Subject.follow_flags(edit self, bodies: [List<Instruction>], spare_facts: Size) {
  @variants = unfolding.unfold(self, bodies, spare_facts)
}

// The same protocol, with a flat module in place of this one.
pub fn Subject.with_copies(self, take outline: Outline, take copies: Copies) -> Subject {
  var imports = copy @imports
  for handles in 0..u8(2) { imports[copies.dead_end(handles)] = :foreign(can_fail: true) }
  Subject { protocol: @protocol, outline, imports, copies }
}

pub fn Subject.follows_flags(self) -> Bool { not @variants.is_empty() }

pub fn Subject.is_called_by_host(self, variant: VariantId) -> Bool {
  @outline.shapes.get(variant)?.linkage == :exported
}

pub fn Subject.role(self, function: FunctionId) -> Role { @imports.get(function) else :helper }

pub fn Subject.can_fail(self, callee: FunctionId) -> Bool {
  match @role(callee) {
    :helper => true
    :governed(id) => @protocol.calls[id].can_fail
    :foreign(can_fail) => can_fail
  }
}
