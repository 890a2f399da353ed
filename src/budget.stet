// Bounds the search's time and memory.
//
// A handle can be in any of 2^64 sets of registers, and a short hostile function can reach them
// all. Each function has an allowance by its size, so that one such function can't starve the
// others. Beyond that, they share a pool of spare facts.
import ./bytecode { FunctionId }
import ./outline { Outline }
import ./warnings

const facts_per_instruction = 8
pub const default_spare_facts = 4_000_000

// Searching a helper in a new context takes about as much memory as this many facts.
pub const context_cost = 4

pub type Budget { allowances: List<Int>, spare: Int, pub readonly spent: Int = 0 }

pub fn Budget.new(outline: Outline, spare: Size) -> Budget {
  Budget {
    allowances: List.filled_by(outline.shapes.size, id => allowance(outline, FunctionId(id))),
    spare,
  }
}

// For a search of just some exports. Their allowances are added to the pool, and there are no
// others.
pub fn Budget.pooled(outline: Outline, exports: [FunctionId], spare: Size) -> Budget {
  Budget { allowances: [], spare: spare + exports.sum(export => allowance(outline, export)) }
}

// A budget of what this one has left.
pub fn Budget.rest(self) -> Budget { Budget { ..self, spent: 0 } }

fn allowance(outline: Outline, function: FunctionId) -> Int {
  Int(outline.code(function).size) * facts_per_instruction
}

// Pays for work in a function, or returns false if there's too little left to pay with.
pub fn Budget.spend(edit self, function: FunctionId, facts: Size) -> Bool {
  has_enough = @allowances.get(function) is some(left) and left >= facts
  edit account = if has_enough { @allowances[function] } else { @spare }
  if account < facts { return false }
  account -= facts
  @spent += facts
  true
}

// The same, but before it draws on the pool it tries the export that the work is being done for.
pub fn Budget.spend_for(edit self, export: FunctionId, function: FunctionId, facts: Size) -> Bool {
  @spend(if @allowances[function] >= facts { function } else { export }, facts)
}

// One fact can leak its handle by each exit of a call, so leaks are counted too. Without flags each
// is a warning, so any more than these wouldn't be shown. With flags, many may share a warning.
pub fn max_leaks(follows_flags: Bool, spare: Size) -> Int {
  warnings.default_limit + 1 + if follows_flags { spare } else { 0 }
}

// Two upper bounds on the spare facts that a search would draw. Which call pays for a context
// depends on the search's order, so one bound charges every call that might, and the other takes
// them all from the pool.
pub data Estimate { charging_calls: Int = 0, charging_pool: Int = 0 }

// For a function of `size` instructions, which makes some `loans` and is lent a value in some
// `contexts`.
pub fn estimate(size: u32, facts: Int, loans: Int, contexts: Int) -> Estimate {
  excess = facts - Int(size) * facts_per_instruction
  with_loans = excess + loans * context_cost
  Estimate {
    // The last few facts of an allowance are too few for a context, and may go unused.
    charging_calls: if with_loans > 0 { with_loans + context_cost - 1 } else { 0 },
    charging_pool: max(excess, 0) + contexts * context_cost,
  }
}

pub fn Estimate.add(edit self, other: Estimate) {
  @charging_calls += other.charging_calls
  @charging_pool += other.charging_pool
}

pub fn Estimate.is_within(self, spare: Size) -> Bool {
  min(@charging_calls, @charging_pool) <= spare
}

// Each core searches its suspects from scratch, so what they share is worked on again and again.
// That's their effort, and its unit is about the time that a fact takes. Past this much, a whole
// search would have been quicker.
pub fn max_effort(outline: Outline) -> Int { 32 * outline.instruction_count() + 1_000_000 }

// For one pass over some bytes, or the small entries of a list.
pub fn effort_to_scan(size: Size) -> Int { size / 16 }
