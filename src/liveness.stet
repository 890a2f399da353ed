// Finds the handle registers that are live at each op: those that some path from there reads before
// it writes them.
//
// The search forgets a copy as soon as it's dead. Otherwise ten branches that each left a stale
// copy behind would give one handle a thousand different sets of holders.
import ./bytecode { Pc }
import ./holders { Holders }
import ./ops { Word }
import ./pieces { Code }

// An op, with what's been worked out about it.
pub data Site {
  live: Holders = Holders {},
  reads: Holders = Holders {},
  spares: Holders = Holders {},  // The registers that reach the next op unwritten.
  target: u32 = 0,  // The index of the op that it can jump to, or else of the site at the end.
  // It stands for this many instructions: its own, and those just before with no op.
  length: u32 = 0,
  word: Word = Word { bits: 0 },
}

// Fills in a site for each op, and an empty one at the end. The list may be longer, from an earlier
// use.
pub simd fn survey(code: Code, edit sites: List<Site>) {
  count = code.op_count
  if sites.size <= count { sites.grow_to(Int(count) + 1, Site {}) }
  sites[count] = Site {}

  edit used = sites[..Int(count) + 1]
  var positions = code.op_positions(), start: Pc = 0, has_loop = false
  for index, word in code.words() {
    (reads, target_pc) = code.with_op(word, op => (code.reads(op), op.target))
    target = code.landing(target_pc)
    written = u64(Int(word.output() == :handle)) << word.to()
    spares = Holders { bits: if word.falls_through() { ~written } else { 0 } }
    end = positions.next() + 1
    used[index] = Site { reads, spares, target, length: end - replace(edit start, end), word }
    has_loop |= target <= index
  }

  _ = sweep(edit used)
  if has_loop and sweep(edit used) and sweep(edit used) and sweep(edit used) { settle(edit used) }
}

inline fn Site.live_given(self, at_next: Holders, at_target: Holders) -> Holders {
  at_next.within(@spares).union(at_target).union(@reads)
}

// Updates each site, from last to first, and returns whether any changed.
inline fn sweep(edit sites: [Site]) -> Bool {
  var live = Holders {}, has_changed = false
  for index in reverse 0..sites.size - 1 {
    live = sites[index].live_given(live, sites[sites[index].target].live)
    has_changed |= live != sites[index].live
    sites[index].live = live
  }

  has_changed
}

// Finishes the job for tangled code, which could need a sweep for each of its jumps.
fn settle(edit sites: [Site]) {
  // The ops that jump to each one, as linked lists.
  var first_source = List<Int?>.filled(sites.size, none)
  var next_source = List<Int?>.filled(sites.size, none)
  var stale = List.filled_by(sites.size - 1, index => index)
  for index in stale {
    next_source[index] = replace(edit first_source[sites[index].target], index)
  }

  // A set only grows, so an op is revisited at most 64 times for each edge out of it.
  while stale.pop() is some(index) {
    live = sites[index].live_given(sites[index + 1].live, sites[sites[index].target].live)
    if replace(edit sites[index].live, live) == live { continue }
    if index > 0 { stale.push(index - 1) }
    var source = first_source[index]
    while source is some(jumper) {
      stale.push(jumper)
      source = next_source[jumper]
    }
  }
}
