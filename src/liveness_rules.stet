// What it means for the live registers to be right.
part of liveness

// Whether a site says just what its op reads and writes, and where it can jump.
spec fn Site.describes(self, code: Code, word: Word, op: Op) -> Bool {
  @word == word
    and @reads == code.reads(op)
    and @target == code.landing(op.target)
    and @spares == spared_by(word)
}

// Whether an op's set in `live` has all that it reads, and all that it passes on to a live
// register.
spec fn is_solved_at(sites: [Site], live: [Holders], at: Int) -> Bool {
  require 0 <= at < sites.size - 1, live.size == sites.size

  site = sites[at]
  site.target < sites.size and live[at].has_all(site.live_given(live[at + 1], live[site.target]))
}

spec fn is_solution(sites: [Site], live: [Holders]) -> Bool {
  live.size == sites.size and every at in 0..sites.size - 1 { is_solved_at(sites, live, at) }
}

// The same for the sites' own sets.
spec fn is_settled_at(sites: [Site], at: Int) -> Bool {
  require 0 <= at < sites.size - 1

  site = sites[at]
  site.target < sites.size
    and site.live.has_all(site.live_given(sites[at + 1].live, sites[site.target].live))
}

pub spec fn is_settled(sites: [Site]) -> Bool {
  every at in 0..sites.size - 1 { is_settled_at(sites, at) }
}

// Whether every solution has each register that's marked as live.
spec fn is_least(sites: [Site]) -> Bool {
  every live: List<Holders> {
    if is_solution(sites, live) {
      every at in 0..sites.size { live[at].has_all(sites[at].live) }
    }
  }
}

// Whether only the ops' live registers differ.
spec fn has_same_ops(sites: [Site], others: [Site]) -> Bool {
  sites.size == others.size
    and sites.last() == others.last()
    and every at in 0..sites.size { sites[at] == Site { ..others[at], live: sites[at].live } }
}

// A copy of a handle is never forgotten while some path can still read it.
pub proof fn stays_live(sites: [Site], path: [Size], slot: Slot) {
  require is_settled(sites), path.size > 0, every at in path { at < sites.size - 1 }
  require sites[path[path.size - 1]].reads.has(slot)
  require every i in 1..path.size {
    path[i] == sites[path[i - 1]].target
      or (path[i] == path[i - 1] + 1 and sites[path[i - 1]].spares.has(slot))
  }

  claim sites[path[0]].live.has(slot)

  prove is_settled_at(sites, path[0])

  if path.size > 1 { stays_live(sites, path[1..], slot) }
}
