import ./fiber { Span }
import ./network { Arc, Direction }

// Returns an arc that shares no span with an arc of another name.
pub fn lone_arc(name: Str, spans: [Span], direction: Direction) -> Arc {
  Arc { name, spans, span_names: List.filled_by(spans.size, at => "{name}.{at}"), direction }
}

// Returns an arc over the spans with these names, which all have the same strength and axis.
pub fn arc_over(span_names: List<Text>, direction: Direction = :forward) -> Arc {
  spans = span_names.map(_ => Span { strength_ps: 1.0, axis_degrees: 0.0 })
  Arc { name: span_names.join("-"), spans, span_names, direction }
}

// Returns spans with these strengths and axes.
pub fn spans_of(values: [(F64, F64)]) -> List<Span> {
  values.map(((strength_ps, axis_degrees)) => Span { strength_ps, axis_degrees })
}

// Whole numbers make for evenly spread spans, where generated floats favor the extremes.
pub data DrawnSpan { femtoseconds: u16, degrees: u8 }

pub fn DrawnSpan.span(self) -> Span {
  Span { strength_ps: F64(@femtoseconds) / 1000.0, axis_degrees: F64(@degrees) }
}

// One of the arcs of a network that has three.
pub type DrawnArcId = Int where 0 <= it <= 2
