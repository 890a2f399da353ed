// Finds the handle registers that are live at each op: those that some path from there reads before
// it writes them.
//
// The search forgets a copy as soon as it's dead. Otherwise ten branches that each left a stale
// copy behind would give one handle a thousand different sets of holders.
import ./bytecode { Pc, Slot }
import ./holders { Holders }
import ./ops { Op, Word }
import ./pieces { Code }

part liveness_rules

// An op, with what's been worked out about it.
pub data Site {
  live: Holders = Holders {},
  reads: Holders = Holders {},
  spares: Holders = Holders {},  // The registers that reach the next op unwritten.
  target: u32 = 0,  // The index of the op that it can jump to, or else of the site at the end.
  // It stands for this many instructions: its own, and those just before with no op.
  length: u32 = 0,
  word: Word = Word { bits: 0 },
}

// Fills in a site for each op, and an empty one at the end. The list may be longer, from an earlier
// use.
pub simd fn survey(code: Code, edit sites: List<Site>) {
  claim sites.size > code.op_count and sites[code.op_count] == Site {}
  claim every at in 0..code.op_count { sites[at].describes(code, code.words()[at], code.op(at)) }

  // A register is live if a path reads it, and only then.
  claim is_settled(sites[..code.op_count + 1]) and is_least(sites[..code.op_count + 1])

  count = code.op_count
  if sites.size <= count { sites.grow_to(Int(count) + 1, Site {}) }
  sites[count] = Site {}

  edit used = sites[..Int(count) + 1]
  var positions = code.op_positions(), start: Pc = 0, has_loop = false
  for index, word in code.words() {
    invariant every at in 0..index { used[at].describes(code, code.words()[at], code.op(at)) }
    invariant every at in 0..index {
      used[at].live.is_empty() and (has_loop or used[at].target > at)
    }

    (reads, target_pc) = code.with_op(word, op => (code.reads(op), op.target))
    target = code.landing(target_pc)
    spares = spared_by(word)
    end = positions.next() + 1
    used[index] = Site { reads, spares, target, length: end - replace(edit start, end), word }
    has_loop |= target <= index
  }

  _ = sweep(edit used)
  if has_loop and sweep(edit used) and sweep(edit used) and sweep(edit used) { settle(edit used) }
}

// Adds the live registers at each of a function's ops to a list. `sites` is scratch space.
pub fn add_live_sets(code: Code, edit all: List<Holders>, edit sites: List<Site>) {
  claim (old all).is_prefix_of(all) and has_live_sets(all, old all.size, code)

  survey(code, edit sites)
  for site in sites[..code.op_count] { all.push(site.live) }
  spec added = all[old all.size..old all.size + code.op_count]
  prove every at in 0..code.op_count { added[at] == sites[at].live }
  prove every at in 0..code.op_count { is_enough_at(added, code, at) } by {
    prove is_settled_at(sites[..code.op_count + 1], at)
  }
}

inline fn spared_by(word: Word) -> Holders {
  claim every slot: Slot {
    result.has(slot)
      == (word.action() is not :jump | :leave | :raise
        and (word.output() != :handle or word.to() != slot))
  }

  written = u64(Int(word.output() == :handle)) << word.to()
  Holders { bits: if word.falls_through() { ~written } else { 0 } }
}

inline fn Site.live_given(self, at_next: Holders, at_target: Holders) -> Holders {
  claim every slot: Slot {
    result.has(slot)
      == (@reads.has(slot) or at_target.has(slot) or (at_next.has(slot) and @spares.has(slot)))
  }

  at_next.within(@spares).union(at_target).union(@reads)
}

// Updates each site, from last to first, and returns whether any changed.
inline fn sweep(edit sites: [Site]) -> Bool {
  proved require sites.last() == Site {} and is_least(sites)
  claim has_same_ops(sites, old sites) and is_least(sites)
  claim if not result { is_settled(sites) }
  claim every at in 0..sites.size - 1 {
    if sites[at].target > at { is_settled_at(sites, at) }
  }

  var live = Holders {}, has_changed = false
  for index in reverse 0..sites.size - 1 {
    invariant has_same_ops(sites, old sites) and is_least(sites) and live == sites[index].live
    invariant every at in index..sites.size - 1 {
      if not has_changed or sites[at].target > at { is_settled_at(sites, at) }
    }

    live = sites[index].live_given(live, sites[sites[index].target].live)
    has_changed |= update(edit sites, index, live)
  }

  has_changed
}

// Sets a site's live registers to what its successors call for. Returns whether that changed them.
inline fn update(edit sites: [Site], index: Int, live: Holders) -> Bool {
  proved require 0 <= index < sites.size - 1
    and sites[index].target < sites.size
    and is_least(sites)
  proved require live
    == sites[index].live_given(sites[index + 1].live, sites[sites[index].target].live)
  claim sites == (old sites).with_item_at(index, Site { ..(old sites)[index], live })
  claim result == ((old sites)[index].live != live)
  claim is_least(sites)

  spec before = sites
  has_changed = replace(edit sites[index].live, live) != live
  prove every other: List<Holders> {
    if is_solution(sites, other) { is_solution(before, other) and other[index].has_all(live) }
  } by {
    prove is_solution(before, other)
    prove is_solved_at(before, other, index)
  }

  has_changed
}

// Finishes the job for tangled code, which could need a sweep for each of its jumps.
fn settle(edit sites: [Site]) {
  proved require sites.size > 0 and is_least(sites)
  claim has_same_ops(sites, old sites) and is_least(sites) and is_settled(sites)

  (first_source, next_source) = link_sources(sites)
  var stale = List.filled_by(sites.size - 1, index => index)

  // A set only grows, so an op is revisited at most 64 times for each edge out of it.
  while stale.pop() is some(index) {
    invariant every at in 0..sites.size - 1 { is_settled_at(sites, at) or stale.has(at) }

    live = sites[index].live_given(sites[index + 1].live, sites[sites[index].target].live)
    if not update(edit sites, index, live) { continue }
    if index > 0 { stale.push(index - 1) }
    var source = first_source[index]
    while source is some(jumper) {
      invariant if source is some(at) { 0 <= at < sites.size - 1 and sites[at].target == index }
      invariant every at in 0..sites.size - 1 {
        is_settled_at(sites, at)
          or stale.has(at)
          or (sites[at].target == index and at <= (source else -1))
      }

      stale.push(jumper)
      source = next_source[jumper]
    }
  }
}

// Links the ops that jump to each one, from the last to the first. Returns the head of each op's
// list, and the op that follows each in its list.
fn link_sources(sites: [Site]) -> (List<Int?>, List<Int?>) {
  claim result.0.size == sites.size and result.1.size == sites.size
  claim every at in 0..sites.size { is_last_source(sites, at, sites.size - 1, result.0[at]) }
  claim every at in 0..sites.size - 1 {
    sites[at].target < sites.size and is_last_source(sites, sites[at].target, at, result.1[at])
  }

  var first = List<Int?>.filled(sites.size, none), next = List<Int?>.filled(sites.size, none)
  for index in 0..sites.size - 1 {
    next[index] = replace(edit first[sites[index].target], index)
  }

  (first, next)
}

// Whether `source` is the last op before `end` that jumps to the target, or none if none does.
spec fn is_last_source(sites: [Site], target: Int, end: Int, source: Int?) -> Bool {
  require end <= sites.size

  if source is some(at) {
    0 <= at < end
      and sites[at].target == target
      and every later in at + 1..end { sites[later].target != target }
  } else {
    every other in 0..end { sites[other].target != target }
  }
}
