// The plain budget.
import ../bytecode { Function, FunctionId }

const facts_per_instruction = 8
pub const default_spare_facts = 4_000_000

// Searching a helper in a new context takes about as much memory as this many facts.
pub const context_cost = 4

pub type Budget { allowances: List<Size>, spare: Size }

pub fn Budget.new(functions: [Function], spare: Size) -> Budget {
  Budget {
    allowances: functions.map(function => Size(function.code.size * facts_per_instruction)),
    spare,
  }
}

// Pays for work in a function, or returns false if there's too little left to pay with.
pub fn Budget.spend(edit self, function: FunctionId, facts: Size) -> Bool {
  edit account = if @allowances[function] >= facts { @allowances[function] } else { @spare }
  if account < facts { return false }
  account -= facts
  true
}
