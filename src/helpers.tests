import ./fiber { Span }
import ./network { Arc, Direction }

// Returns an arc that shares no span with an arc of another name.
pub fn lone_arc(name: Str, spans: [Span], direction: Direction) -> Arc {
  Arc { name, spans, span_names: List.filled_by(spans.size, at => "{name}.{at}"), direction }
}

// Returns an arc over the spans with these names, which all have the same strength and axis.
pub fn arc_over(span_names: List<Text>, direction: Direction = :forward) -> Arc {
  spans = span_names.map(_ => Span { strength_ps: 1.0, axis_degrees: 0.0 })
  Arc { name: span_names.join("-"), spans, span_names, direction }
}
