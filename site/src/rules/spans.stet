// Exact positions along an edge, and the gaps that shadows leave on it. Nothing here is rounded or
// sampled, so a gap is found however thin it is.

// How far along an edge something is. The edge itself runs from 0 to 1.
pub data Fraction { top: Int, bottom: Int } where bottom > 0

// A shadow includes its two ends, and a gap between shadows doesn't.
pub data Span { from: Fraction, to: Fraction }

pub const zero = Fraction { top: 0, bottom: 1 }
pub const one = Fraction { top: 1, bottom: 1 }

// This overhangs the edge, so that even as a gap it has both of the edge's corners in it.
pub const whole = Span { from: Fraction { top: -1, bottom: 1 }, to: Fraction { top: 2, bottom: 1 } }

pub spec fn precedes(a: Fraction, b: Fraction) -> Bool { a.top * b.bottom < b.top * a.bottom }

pub spec fn is_on_edge(at: Fraction) -> Bool { 0 <= at.top <= at.bottom }

pub spec fn is_in_shadow(at: Fraction, shadow: Span) -> Bool {
  not precedes(at, shadow.from) and not precedes(shadow.to, at)
}

pub spec fn is_in_gap(at: Fraction, gap: Span) -> Bool {
  precedes(gap.from, at) and precedes(at, gap.to)
}

fn Fraction.is_before(self, other: Fraction) -> Bool {
  claim result == precedes(self, other)

  @top * other.bottom < other.top * @bottom
}

pub fn Fraction.to_float(self) -> F64 { F64(@top) / F64(@bottom) }

fn earlier(a: Fraction, b: Fraction) -> Fraction {
  claim every at: Fraction {
    precedes(at, result) == (precedes(at, a) and precedes(at, b))
  }

  claim every at: Fraction { precedes(result, at) == (precedes(a, at) or precedes(b, at)) }

  if a.is_before(b) { a } else { b }
}

fn later(a: Fraction, b: Fraction) -> Fraction {
  claim every at: Fraction { precedes(at, result) == (precedes(at, a) or precedes(at, b)) }
  claim every at: Fraction {
    precedes(result, at) == (precedes(a, at) and precedes(b, at))
  }

  if a.is_before(b) { b } else { a }
}

// The part that two shadows have in common.
pub fn overlap(a: Span, b: Span) -> Span {
  claim every at: Fraction {
    is_in_shadow(at, result) == (is_in_shadow(at, a) and is_in_shadow(at, b))
  }

  Span { from: later(a.from, b.from), to: earlier(a.to, b.to) }
}

// A gap that has some of the edge in it.
pub type Gap { pub readonly span: Span }
  claim precedes(@span.from, @span.to) and precedes(@span.from, one) and precedes(zero, @span.to)

fn gap_between(from: Fraction, to: Fraction) -> List<Gap> {
  claim every at: Fraction {
    if is_on_edge(at) {
      is_lit(at, result) == (precedes(from, at) and precedes(at, to))
    }
  }

  if from.is_before(to) and from.is_before(one) and zero.is_before(to) {
    [Gap { span: Span { from, to } }]
  } else {
    []
  }
}

pub spec fn is_lit(at: Fraction, gaps: [Gap]) -> Bool {
  any gap in gaps { is_in_gap(at, gap.span) }
}

pub fn all_lit() -> List<Gap> {
  claim every at: Fraction {
    if is_on_edge(at) { is_lit(at, result) }
  }

  [Gap { span: whole }]
}

fn Gap.without(self, shadow: Span) -> List<Gap> {
  claim every at: Fraction {
    if is_on_edge(at) {
      is_lit(at, result) == (is_in_gap(at, @span) and not is_in_shadow(at, shadow))
    }
  }

  if shadow.to.is_before(shadow.from) { return [self] }
  gap_between(@span.from, earlier(@span.to, shadow.from))
    + gap_between(later(@span.from, shadow.to), @span.to)
}

// What's left of the gaps once another shadow has fallen on the edge.
pub fn darken(gaps: [Gap], shadow: Span) -> List<Gap> {
  claim every at: Fraction {
    if is_on_edge(at) {
      is_lit(at, result) == (is_lit(at, gaps) and not is_in_shadow(at, shadow))
    }
  }

  var left = List<Gap>()
  for gap in gaps { left.append(gap.without(shadow)) }

  left
}

// The gap without any overhang.
pub fn Gap.on_edge(self) -> Span {
  claim every at: Fraction {
    if is_on_edge(at) and is_in_gap(at, @span) { is_in_shadow(at, result) }
  }

  Span { from: later(@span.from, zero), to: earlier(@span.to, one) }
}

pub fn Gap.middle(self) -> Fraction {
  claim is_on_edge(result) and is_in_gap(result, @span)

  Span { from, to } = @on_edge()
  Fraction { top: from.top * to.bottom + to.top * from.bottom, bottom: 2 * from.bottom * to.bottom }
}
