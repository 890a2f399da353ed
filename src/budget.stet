// Bounds the search's time and memory.
//
// A handle can be in any of 2^64 sets of registers, and a short hostile function can reach them
// all. Each function has an allowance by its size, so that one such function can't starve the
// others. Beyond that, they share a pool of spare facts.
import ./bytecode { FunctionId }
import ./outline { Outline }

const facts_per_instruction = 8
pub const default_spare_facts = 4_000_000

// Searching a helper in a new context takes about as much memory as this many facts.
pub const context_cost = 4

pub type Budget { allowances: List<Size>, spare: Size }

pub fn Budget.new(outline: Outline, spare: Size) -> Budget {
  Budget {
    allowances: List.filled_by(outline.shapes.size, id => {
      Size(Int(outline.code(FunctionId(id)).size) * facts_per_instruction)
    }),
    spare,
  }
}

// Pays for work in a function, or returns false if there's too little left to pay with.
pub fn Budget.spend(edit self, function: FunctionId, facts: Size) -> Bool {
  edit account = if @allowances[function] >= facts { @allowances[function] } else { @spare }
  if account < facts { return false }
  account -= facts
  true
}
