// The rule for whether six lengths agree. src/hinge.stet follows it and explains its terms, and
// tension.stet shows that the lengths of any flat, convex outline meet it.
import /src/edge_ideal { Tapes, heron }

pub spec fn stretch(tapes: Tapes, change: Int) -> Tapes {
  Tapes {
    top: tapes.top + change,
    right: tapes.right + change,
    bottom: tapes.bottom + change,
    left: tapes.left + change,
    rising: tapes.rising - change,
    falling: tapes.falling - change,
  }
}

pub spec fn cosine(a: Int, b: Int, opposite: Int) -> Int {
  opaque
  a * a + b * b - opposite * opposite
}

// The same outline, seen from the other end of the rising diagonal.
pub spec fn flipped(tapes: Tapes) -> Tapes {
  Tapes { ..tapes, top: tapes.left, right: tapes.bottom, bottom: tapes.right, left: tapes.top }
}

pub spec fn upper_cosine(tapes: Tapes) -> Int { cosine(tapes.top, tapes.rising, tapes.left) }

pub spec fn lower_cosine(tapes: Tapes) -> Int { cosine(tapes.right, tapes.rising, tapes.bottom) }

// The hinged outline is convex at its top-right corner.
pub spec fn bulges(tapes: Tapes) -> Bool {
  upper_cosine(tapes) * tapes.right + lower_cosine(tapes) * tapes.top > 0
}

pub spec fn upper_heron(tapes: Tapes) -> Int {
  heron(tapes.top * tapes.top, tapes.rising * tapes.rising, tapes.left * tapes.left)
}

pub spec fn lower_heron(tapes: Tapes) -> Int {
  heron(tapes.right * tapes.right, tapes.rising * tapes.rising, tapes.bottom * tapes.bottom)
}

pub spec fn area_product(tapes: Tapes) -> Int {
  opaque
  upper_cosine(tapes) * lower_cosine(tapes)
    - cosine(tapes.top, tapes.right, tapes.falling) * (tapes.rising * tapes.rising) * 2
}

// The falling diagonal isn't too short.
pub spec fn reaches(tapes: Tapes) -> Bool {
  product = area_product(tapes)
  bulges(tapes)
    and bulges(flipped(tapes))
    and product >= 0
    and product * product >= upper_heron(tapes) * lower_heron(tapes)
}

// The falling diagonal is too long.
pub spec fn overshoots(tapes: Tapes) -> Bool {
  product = area_product(tapes)
  reaches(tapes) and product * product != upper_heron(tapes) * lower_heron(tapes)
}

pub spec fn agree(tapes: Tapes, tolerance: Int) -> Bool {
  opaque
  not overshoots(stretch(tapes, tolerance)) and reaches(stretch(tapes, -tolerance))
}
