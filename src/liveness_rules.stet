// What it means for the live registers to be right.
part of liveness

// Whether a site says just what its op reads and writes, and where it can jump.
spec fn Site.describes(self, code: Code, word: Word, op: Op) -> Bool {
  @word == word
    and @reads == code.reads(op)
    and @target == code.landing(op.target)
    and @spares == spared_by(word)
}

// Whether an op's set in `live` has all that it reads, and all that it passes on to a live
// register.
spec fn is_solved_at(sites: [Site], live: [Holders], at: Int) -> Bool {
  require 0 <= at < sites.size - 1, live.size == sites.size

  site = sites[at]
  site.target < sites.size and live[at].has_all(site.live_given(live[at + 1], live[site.target]))
}

spec fn is_solution(sites: [Site], live: [Holders]) -> Bool {
  live.size == sites.size and every at in 0..sites.size - 1 { is_solved_at(sites, live, at) }
}

// The same for the sites' own sets.
spec fn is_settled_at(sites: [Site], at: Int) -> Bool {
  require 0 <= at < sites.size - 1

  site = sites[at]
  site.target < sites.size
    and site.live.has_all(site.live_given(sites[at + 1].live, sites[site.target].live))
}

pub spec fn is_settled(sites: [Site]) -> Bool {
  every at in 0..sites.size - 1 { is_settled_at(sites, at) }
}

// Whether every solution has each register that's marked as live.
spec fn is_least(sites: [Site]) -> Bool {
  every live: List<Holders> {
    if is_solution(sites, live) {
      every at in 0..sites.size { live[at].has_all(sites[at].live) }
    }
  }
}

// Whether only the ops' live registers differ.
spec fn has_same_ops(sites: [Site], others: [Site]) -> Bool {
  sites.size == others.size
    and sites.last() == others.last()
    and every at in 0..sites.size { sites[at] == Site { ..others[at], live: sites[at].live } }
}

// A copy of a handle is never forgotten while some path can still read it.
pub proof fn stays_live(sites: [Site], path: [Size], slot: Slot) {
  require is_settled(sites), path.size > 0, every at in path { at < sites.size - 1 }
  require sites[path[path.size - 1]].reads.has(slot)
  require every i in 1..path.size {
    path[i] == sites[path[i - 1]].target
      or (path[i] == path[i - 1] + 1 and sites[path[i - 1]].spares.has(slot))
  }

  claim sites[path[0]].live.has(slot)

  prove is_settled_at(sites, path[0])

  if path.size > 1 { stays_live(sites, path[1..], slot) }
}

// Whether a list has, from `first` on, at least the live registers at each of a function's ops.
pub spec fn has_live_sets(all: [Holders], first: Int, code: Code) -> Bool {
  0 <= first <= all.size - code.op_count and are_enough(all[first..first + code.op_count], code)
}

spec fn are_enough(live: [Holders], code: Code) -> Bool {
  opaque

  every at in 0..min(live.size, code.op_count) { is_enough_at(live, code, at) }
}

spec fn is_enough_at(live: [Holders], code: Code, at: Int) -> Bool {
  require 0 <= at < min(live.size, code.op_count)

  site = site_at(code, u32(at)) else return true
  live[at].has_all(
    site.live_given(live.get(at + 1) else Holders {}, live.get(site.target) else Holders {})
  )
}

// It's optional since a proof takes a call that doesn't return for none.
fn site_at(code: Code, at: u32) -> Site? {
  op = code.op(at)
  Site {
    reads: code.reads(op),
    spares: spared_by(code.words()[at]),
    target: code.landing(op.target),
  }
}

pub proof fn live_sets_stay(all: [Holders], longer: [Holders], first: Int, code: Code) {
  require all.is_prefix_of(longer), has_live_sets(all, first, code)
  claim has_live_sets(longer, first, code)
}
