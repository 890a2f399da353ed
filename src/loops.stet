// Tells, from its jumps alone, that a function has no loop that could keep a handle forever. That
// spares ordinary code a closer look.
import ./liveness { Site }

// Each sweep sees out of one more level of nested loops.
const max_sweeps = 8

// Whether each op has a way out of the function that any value can take, so long as every call
// comes back somehow. It may say no when there is one. The last site stands for the way out.
pub inline fn can_all_be_left(sites: [Site]) -> Bool {
  var turns_back = false
  for at, site in sites[..sites.size - 1] {
    turns_back |= (site.target <= at) & (not site.word.does(:fork))
  }

  not turns_back or all_lead_out(sites)
}

// Only a fork lets a path choose. At any other op, the value or the callee may decide.
fn all_lead_out(sites: [Site]) -> Bool {
  var leads_out = List.filled(sites.size, false)
  leads_out[sites.size - 1] = true
  for _ in 0..max_sweeps {
    for at, site in reverse sites[..sites.size - 1] {
      onward = leads_out[at + 1] | (not site.word.falls_through())
      jumping = leads_out[site.target]
      leads_out[at] = if site.word.does(:fork) { onward | jumping } else { onward & jumping }
    }

    if not leads_out.has(false) { return true }
  }

  false
}
