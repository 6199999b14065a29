// The boundary of payload against still-air distance, as a chain of edges that meet at corners.
import ./allowance { Allowance, allowance }
import ./flight { Aircraft, Limit, RunwayWeights }
import ./units { Kg, Miles, max_miles }

// The miles in `start..end`, at each of which all of `limits` hold the payload down.
pub data Edge { limits: List<Limit>, start: Size, end: Size }

pub data Point { miles: Int, payload: Kg }

// `allowances` has an item for each whole mile from 0, and ends with the first that can't be flown.
pub type Envelope { pub readonly allowances: List<Allowance>, pub readonly edges: List<Edge> }
  claim ends_at_ferry_range(@allowances) and are_edges(@edges, @allowances)

pub type NoEnvelope = grounded(List<Limit>) | endless

pub fn Envelope.new(aircraft: Aircraft) -> Envelope {
  claim if succeeds { follows(result.allowances, aircraft) }
  claim succeeds == (can_ferry(aircraft, 0) and not can_ferry(aircraft, max_miles))

  var allowances = List<Allowance>()
  for miles in 0..max_miles + 1 {
    allowances.push(allowance(aircraft, RunwayWeights {}, miles))
    if allowances[miles].has_flight() { continue }
    proof allowance.payload_never_rises(aircraft, RunwayWeights {}, miles, max_miles)
    if miles == 0 { fail NoEnvelope.grounded(allowances[0].limits) }
    return Envelope { edges: find_edges(allowances), allowances }
  }

  proof allowance.allows_just_what_can_fly(aircraft, RunwayWeights {}, max_miles, 0)
  fail NoEnvelope.endless
}

// An edge goes on while some limit has applied all along it, so a tie at a corner isn't an edge.
fn find_edges(allowances: [Allowance]) -> List<Edge> {
  proved require every each in allowances { not each.limits.is_empty() }
  claim are_edges(result, allowances)

  var edges = List<Edge>(), start = 0
  while start < allowances.size {
    edge = edge_from(allowances, start)
    start = edge.end
    edges.push(edge)
  }

  edges
}

fn edge_from(allowances: [Allowance], start: Size) -> Edge {
  require start < allowances.size
  proved require not allowances[start].limits.is_empty()
  claim result.start == start and is_edge(result, allowances)

  var edge = Edge { limits: allowances[start].limits, start, end: start + 1 }
  while edge.end < allowances.size {
    shared = edge.limits.filter(limit => allowances[edge.end].limits.has(limit))
    if shared.is_empty() { break }
    edge = Edge { limits: shared, start, end: edge.end + 1 }
  }

  edge
}

// The longest flight, which is made with no payload.
pub fn Envelope.ferry_miles(self) -> Int {
  claim @allowances[result].has_flight() and not @allowances[result + 1].has_flight()

  @allowances.size - 2
}

// Past the last mile that can be flown, the boundary drops straight to zero.
pub fn Envelope.point(self, miles: Int) -> Point {
  require 0 <= miles < @allowances.size
  claim if miles <= @ferry_miles() {
    result.miles == miles and @allowances[miles].payload == result.payload
  } else {
    result.miles == @ferry_miles() and result.payload == 0
  }

  payload = @allowances[miles].payload else return Point { miles: miles - 1, payload: 0 }
  Point { miles, payload }
}

// Where an edge gives way to the next, or meets the axis.
pub fn Envelope.corner(self, edge: Edge) -> Point {
  require 0 < edge.end <= @allowances.size
  claim if edge.end < @allowances.size {
    result.miles == edge.end - 1 and @allowances[result.miles].payload == result.payload
  } else {
    result.miles == @ferry_miles() and result.payload == 0
  }

  @point(edge.end - 1)
}

// No point of the boundary oversells, and so no corner does. Short of the drop at its end, none
// undersells.
pub proof fn points_are_on_the_boundary(aircraft: Aircraft, envelope: Envelope, miles: Size) {
  require follows(envelope.allowances, aircraft), miles < envelope.allowances.size

  spec point = envelope.point(miles)
  claim aircraft.plan(point.payload, point.miles).is_within(aircraft.variant, RunwayWeights {})
  claim if miles <= envelope.ferry_miles() {
    not aircraft.plan(point.payload + 1, miles).is_within(aircraft.variant, RunwayWeights {})
  } else {
    not can_ferry(aircraft, point.miles + 1)
  }

  allowance.allows_just_what_can_fly(aircraft, RunwayWeights {}, point.miles, point.payload)
}

spec fn can_ferry(aircraft: Aircraft, miles: Miles) -> Bool {
  aircraft.plan(0, miles).is_within(aircraft.variant, RunwayWeights {})
}

spec fn ends_at_ferry_range(allowances: [Allowance]) -> Bool {
  allowances.size >= 2
    and every miles, each in allowances { (each.payload is none) == (miles == allowances.size - 1) }
}

pub spec fn follows(allowances: [Allowance], aircraft: Aircraft) -> Bool {
  allowances.size <= max_miles + 1 and every miles, each in allowances {
    each == allowance(aircraft, RunwayWeights {}, miles) and not each.limits.is_empty()
  }
}

// An edge names just the limits that apply all along it, and ends only when none of them goes on.
spec fn is_edge(edge: Edge, allowances: [Allowance]) -> Bool {
  edge.start < edge.end <= allowances.size
    and has_its_limits(edge, allowances)
    and (edge.end == allowances.size
      or every limit in edge.limits { not allowances[edge.end].limits.has(limit) })
}

spec fn has_its_limits(edge: Edge, allowances: [Allowance]) -> Bool {
  edge.end <= allowances.size and not edge.limits.is_empty() and every limit: Limit {
    edge.limits.has(limit)
      == every miles in edge.start..edge.end { allowances[miles].limits.has(limit) }
  }
}

// The edges follow one another from 0 to `end`, with no gap or overlap.
spec fn cover(edges: [Edge], end: Int) -> Bool {
  if edges.size == 0 { return end == 0 }
  edges[0].start == 0
    and edges[edges.size - 1].end == end
    and every i in 1..edges.size { edges[i].start == edges[i - 1].end }
}

spec fn are_edges(edges: [Edge], allowances: [Allowance]) -> Bool {
  cover(edges, allowances.size) and every edge in edges { is_edge(edge, allowances) }
}
