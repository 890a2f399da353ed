// What the search asks about a fact's point, whether or not flags are followed.
part of search

inline fn Analysis.variant_of(self, search: SearchId) -> read Variant? {
  @subject.variants.get(@searches[search].context.variant)
}

inline fn Analysis.point_of(self, node: NodeId) -> read unfolding.Point? {
  variant = try @variant_of(node.search)
  variant.points[@fact(node).point]
}

inline fn Analysis.pc_of(self, node: NodeId) -> Pc { @point_of(node)?.pc else @fact(node).point }

inline fn Analysis.is_cut(self, node: NodeId) -> Bool { @point_of(node)?.is_cut else false }

fn Analysis.result_at(self, node: NodeId) -> u32 { @point_of(node)?.result else 0 }

// Returns none if the point was cut before its helper was unfolded.
fn Analysis.callee_at(self, node: NodeId, call: Op) -> VariantId? {
  point = @point_of(node) else return call.callee
  point.callee
}

// The point that a step to `pc` comes to, or none if it's never taken.
inline fn Analysis.landing(self, node: NodeId, way: Way, returned: u32, pc: Pc) -> PointId? {
  variant = @variant_of(node.search) else return pc
  point = @fact(node).point
  if way == :next { variant.next(point, returned) } else { variant.target(point) }
}
