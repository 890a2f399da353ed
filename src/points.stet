// What the search asks about a fact's point, whether or not flags are followed.
part of search

data Address { variant: VariantId, point: PointId }

inline fn Analysis.address(self, node: NodeId) -> Address {
  require node.search < @searches.size, node.index < @searches[node.search].facts.size

  Address { variant: @searches[node.search].context.variant, point: @fact(node).point }
}

// Returns none if flags aren't followed.
inline fn point_at(subject: Subject, address: Address) -> unfolding.Point? {
  claim result == listed_point(subject, address)

  variant = try subject.variant(address.variant)
  variant.points[address.point]
}

inline fn Analysis.pc_of(self, node: NodeId) -> Pc {
  address = @address(node)
  point_at(@subject, address)?.pc else address.point
}

// Returns none if the point was cut before its helper was unfolded.
fn callee_at(subject: Subject, address: Address, call: Op) -> VariantId? {
  claim result == listed_callee(subject, address, call)

  point = point_at(subject, address) else return call.callee
  point.callee
}

// The point that a step to `pc` comes to, or none if it's never taken.
inline fn landing(subject: Subject, address: Address, way: Way, returned: u32, pc: Pc) -> PointId? {
  claim result == listed_landing(subject, address, way, returned, pc)
  claim if not subject.follows_flags() { result == pc }

  variant = subject.variant(address.variant) else return pc
  if way == :next { variant.next(address.point, returned) } else { variant.target(address.point) }
}

// These three are for claims, which need an answer for any address.
spec fn listed_point(subject: Subject, address: Address) -> unfolding.Point? {
  opaque

  (try subject.variant(address.variant)).points.get(address.point)
}

spec fn listed_callee(subject: Subject, address: Address, call: Op) -> VariantId? {
  point = listed_point(subject, address) else return call.callee
  point.callee
}

spec fn listed_landing(
  subject: Subject,
  address: Address,
  way: Way,
  returned: u32,
  pc: Pc,
) -> PointId? {
  opaque

  variant = subject.variant(address.variant) else return pc
  variant.listed_step(address.point, way == :next, returned)
}
