// Two segments cross just when the ends of each are on opposite sides of the other.
part of geometry

pub spec fn straddle(a: Int, b: Int) -> Bool { a != b and (a <= 0 <= b or b <= 0 <= a) }

pub spec fn split_each_other(a: Segment, b: Segment) -> Bool {
  straddle(lean(a, b.from), lean(a, b.to)) and straddle(lean(b, a.from), lean(b, a.to))
}

pub proof fn crossing_is_on_both_lines(a: Segment, b: Segment, crossing: Crossing) {
  require cross_at(a, b, crossing)
  claim blend(lean(a, b.from), lean(a, b.to), crossing.second) == 0
  claim blend(lean(b, a.from), lean(b, a.to), crossing.first) == 0
  claim split_each_other(a, b)
}

pub spec fn crossing_of(a: Segment, b: Segment) -> Crossing {
  whole = lean(b, a.from).abs() + lean(b, a.to).abs()
  Crossing {
    first: Share { part: lean(b, a.from).abs(), whole },
    second: Share { part: lean(a, b.from).abs(), whole },
  }
}

pub proof fn splitting_is_crossing(a: Segment, b: Segment) {
  claim cross(a, b) == split_each_other(a, b)
  claim if cross(a, b) { cross_at(a, b, crossing_of(a, b)) }

  prove if split_each_other(a, b) { cross_at(a, b, crossing_of(a, b)) }
  prove every crossing: Crossing {
    if cross_at(a, b, crossing) { split_each_other(a, b) }
  } by {
    crossing_is_on_both_lines(a, b, crossing)
  }
}
