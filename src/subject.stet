// What's being checked, and the ways that it's prepared for the screen and the search.
import ./bytecode { FunctionId, Instruction }
import ./flattening { Copies }
import ./modes
import ./outline { Outline }
import ./protocol { Protocol }
import ./roles { Mismatch, Role, is_role }
import ./unfolding { Variant, VariantId }

// A module, and the protocol that it has to follow.
pub type Subject {
  pub readonly protocol: Protocol,
  pub readonly outline: Outline,
  pub readonly imports: Map<FunctionId, Role>,
  pub readonly form: Form = :as_written,
}

pub type Form =
  // Its flags aren't followed, so each function is its own only variant.
  | as_written
  // Its flags are followed. The outline is still the module's, and the search goes by the variants.
  | unfolded(List<Variant>)
  // The outline is an unfolded module's variants, written out as code. Only the screen takes this.
  | flat(Copies)

pub fn Subject.new(
  take protocol: Protocol,
  take outline: Outline,
  never_fails: Set<Text> = Set(),
) -> Subject fails Mismatch {
  claim if succeeds {
    identical(result.protocol, old protocol) and identical(result.outline, old outline)
  }

  // Whether an import can fail is up to the table if it has a column, and else up to `never_fails`.
  claim every function: FunctionId {
    if succeeds and function < result.outline.shapes.size {
      is_role(result.role(function), result.protocol, result.outline, function, never_fails)
    }
  }

  imports = roles.match_imports(protocol, outline, never_fails)
  Subject { protocol, outline, imports }
}

// If the table is too large for the screen, this leaves just the states that the module's calls can
// lead to.
pub fn Subject.drop_unused_states(edit self) {
  if @protocol.states.size <= modes.max_states { return }

  var is_called = List.filled(@outline.shapes.size, false)
  for function in 0..FunctionId(@outline.shapes.size) {
    code = @outline.code(function)
    for index in 0..code.op_count {
      op = code.op(index)
      if op.action == :call { is_called[op.callee] = true }
    }
  }

  made = @imports.filter_map(
    (import_id, role) => if is_called[import_id] and role is :governed(id) { id } else { none }
  )
  @protocol = @protocol.narrowed_to(made)
}

// Leaves just the paths that agree with what's known. `bodies` has each function's instructions.
pub fn Subject.follow_flags(edit self, bodies: [List<Instruction>], spare_facts: Size) {
  @form = :unfolded(unfolding.unfold(self, bodies, spare_facts))
}

// The same protocol, with a flat module in place of this one.
pub fn Subject.with_copies(self, take outline: Outline, take copies: Copies) -> Subject {
  var imports = copy @imports
  for handles in 0..u8(2) { imports[copies.dead_end(handles)] = :foreign(can_fail: true) }
  Subject { protocol: @protocol, outline, imports, form: :flat(copies) }
}

pub fn Subject.follows_flags(self) -> Bool { @form is :unfolded(_) }

// Returns none if its flags aren't followed.
pub inline fn Subject.variant(self, id: VariantId) -> read Variant? {
  :unfolded(variants) = @form else return none
  variants.get(id)
}

// The next four are about a flat module's functions. In any other, each is its own only copy.
pub fn Subject.original_of(self, function: FunctionId) -> FunctionId {
  if @form is :flat(copies) { copies.origin(function) } else { function }
}

pub fn Subject.copy_count(self, variant: VariantId) -> u32 {
  if @form is :flat(copies) { copies.count(variant) } else { 1 }
}

pub fn Subject.copy_of(self, variant: VariantId, result: u32) -> FunctionId {
  if @form is :flat(copies) { copies.of(variant, result) } else { variant }
}

pub fn Subject.is_dead_end(self, function: FunctionId) -> Bool {
  @form is :flat(copies) and copies.is_dead_end(function)
}

pub fn Subject.is_called_by_host(self, variant: VariantId) -> Bool {
  @outline.shapes.get(variant)?.linkage == :exported
}

pub fn Subject.role(self, function: FunctionId) -> Role { @imports.get(function) else :helper }

pub fn Subject.can_fail(self, callee: FunctionId) -> Bool {
  match @role(callee) {
    :helper => true
    :governed(id) => @protocol.calls[id].can_fail
    :foreign(can_fail) => can_fail
  }
}
