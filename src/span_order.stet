// Every arc has to list a stretch's spans in the same order. Spans have no endpoints, so only then
// does an arc's direction say which way its light goes, and so which arcs it overlaps.
import ./invalid { Invalid }
import ./network { Arc, ArcId }
import ./overlap { arc_passes, are_overlapping }

// Whether the arc's list has the span `first` just before the span `second`.
spec fn lists_in_a_row(arc: Arc, first: Str, second: Str) -> Bool {
  any at in 1..arc.span_names.size {
    arc.span_names[at - 1] == first and arc.span_names[at] == second
  }
}

// Whether no two arcs list the same two spans side by side in opposite orders.
pub spec fn agree_on_order(arcs: [Arc]) -> Bool {
  every later in 0..arcs.size, earlier in 0..later, first: Text, second: Text {
    not (lists_in_a_row(arcs[earlier], first, second)
      and lists_in_a_row(arcs[later], second, first))
  }
}

// Whether light on the arc goes straight from the span `before` into the span `after`.
spec fn leads_into(arc: Arc, before: Str, after: Str) -> Bool {
  match arc.direction {
    :forward => lists_in_a_row(arc, before, after)
    :backward => lists_in_a_row(arc, after, before)
  }
}

// Whether arcs overlap just when their light goes the same way, wherever two spans in a row show
// which way that is.
pub spec fn follows_the_light(arcs: [Arc]) -> Bool {
  every a in 0..arcs.size, b in 0..arcs.size, before: Text, after: Text {
    if a != b and leads_into(arcs[a], before, after) {
      if are_overlapping(arcs, a, b) {
        not leads_into(arcs[b], after, before)
      } else {
        not leads_into(arcs[b], before, after)
      }
    }
  }
}

pub proof fn one_order_follows_the_light(arcs: [Arc]) {
  require agree_on_order(arcs)

  claim follows_the_light(arcs)

  prove every a in 0..arcs.size, b in 0..arcs.size, first: Text, second: Text {
    if a != b
        and arcs[a].direction == arcs[b].direction
        and lists_in_a_row(arcs[a], first, second)
        and lists_in_a_row(arcs[b], first, second) {
      are_overlapping(arcs, a, b)
    }
  } by {
    prove arc_passes(arcs, a, (first, arcs[a].direction))
      and arc_passes(arcs, b, (first, arcs[a].direction))
  }
}

// Returns each two spans that the arc lists side by side, in its list's order.
fn neighbors(arc: Arc) -> List<(Text, Text)> {
  claim every first: Text, second: Text {
    result.has((first, second)) == lists_in_a_row(arc, first, second)
  }

  names = arc.span_names
  List.filled_by(max(names.size - 1, 0), at => (names[at], names[at + 1]))
}

pub fn refuse_opposite_orders(arcs: [Arc]) {
  claim succeeds == agree_on_order(arcs)

  var listed_by = Map<(Text, Text), ArcId>()
  for id, arc in arcs {
    invariant agree_on_order(arcs[..id])
    invariant every first: Text, second: Text {
      if listed_by.get((first, second)) is some(other) {
        other < id and lists_in_a_row(arcs[other], first, second)
      } else {
        every other in 0..id { not lists_in_a_row(arcs[other], first, second) }
      }
    }

    pairs = neighbors(arc)
    for (first, second) in pairs {
      // An earlier arc disagrees with this one if it lists the same pair the other way round.
      other = listed_by.get((second, first)) else continue
      fail Invalid {
        message: "arc \"{arcs[other].name}\" lists span \"{second}\" just before \"{first}\","
          + " but arc \"{arc.name}\" lists it just after",
      }
    }

    spec before = listed_by
    for done, pair in pairs {
      invariant every key: (Text, Text) {
        if pairs[..done].has(key) {
          listed_by.get(key) == id
        } else {
          listed_by.get(key) == before.get(key)
        }
      }

      listed_by[pair] = id
    }
  }
}
