// The band stretched around some dots: the convex hull of their edges, and not of their centres.
import math { tau }
import ./dot { Dot }

// The band touches `dot` between two angles, and then runs straight to the start of the next arc.
pub data Arc { dot: Dot, from: F64, to: F64 }

// Where several dots touch one straight stretch, rounding can put the next a hair behind.
const angle_slack = 1e-9

// Rolls a straight edge once around the dots, which mustn't overlap.
pub fn around(dots: [Dot]) -> List<Arc> {
  var arcs = List<Arc>(), angle = 0.0
  var dot = dots.max_by(candidate => candidate.x + candidate.radius) else return arcs
  while next_contact(dots, dot, angle) is some((next, turn)) and angle + turn < tau {
    arcs.push(Arc { dot, from: angle, to: angle + turn })
    (dot, angle) = (next, angle + turn)
  }

  arcs.push(Arc { dot, from: angle, to: tau })
  arcs
}

// Returns the dot that the edge meets next as it rolls on `dot`, and how far it turns until then.
fn next_contact(dots: [Dot], dot: Dot, angle: F64) -> (Dot, F64)? {
  var first: (Dot, F64)? = none
  for other in dots {
    if other == dot { continue }
    (dx, dy) = (F64(other.x - dot.x), F64(other.y - dot.y))
    tangent = dy.atan2(dx) - (F64(dot.radius - other.radius) / dx.hypot(dy)).acos()
    turn = max((tangent - angle + angle_slack).floor_mod(tau) - angle_slack, 0.0)
    if first is some((_, least)) and least <= turn { continue }
    first = (other, turn)
  }

  first
}

pub fn Arc.point_at(self, angle: F64) -> (F64, F64) {
  radius = F64(@dot.radius)
  (F64(@dot.x) + radius * angle.cos(), F64(@dot.y) + radius * angle.sin())
}

// The area is the polygon through the ends of the arcs, plus what each arc bulges beyond it.
pub fn area(arcs: [Arc]) -> F64 {
  var total = 0.0
  for i, arc in arcs {
    next = arcs[(i + 1) % arcs.size]
    (start, end) = (arc.point_at(arc.from), arc.point_at(arc.to))
    sweep = arc.to - arc.from
    total += cross(start, end) + cross(end, next.point_at(next.from))
    total += F64(arc.dot.radius * arc.dot.radius) * (sweep - sweep.sin())
  }

  total / 2.0
}

fn cross(a: (F64, F64), b: (F64, F64)) -> F64 { a.0 * b.1 - a.1 * b.0 }
