import ./fiber { Span }
import ./network { Arc, Direction }

// Returns an arc that shares no span with an arc of another name.
pub fn lone_arc(name: Str, spans: [Span], direction: Direction) -> Arc {
  Arc { name, spans, span_names: List.filled_by(spans.size, at => "{name}.{at}"), direction }
}
