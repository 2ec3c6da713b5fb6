// Finds the arcs that overlap, which is to pass the same span in the same direction.
import ./network { Arc, ArcId, Direction }

// One way through one span, by its name. The slots of the lightpaths in it mustn't overlap.
pub type Lane = (Text, Direction)

pub spec fn arc_passes(arcs: [Arc], arc: Int, lane: Lane) -> Bool {
  0 <= arc < arcs.size and arcs[arc].direction == lane.1 and arcs[arc].span_names.has(lane.0)
}

pub spec fn are_overlapping(arcs: [Arc], a: Int, b: Int) -> Bool {
  a != b and any lane: Lane { arc_passes(arcs, a, lane) and arc_passes(arcs, b, lane) }
}

// Whether a lightpath on this route uses up its slot on the arc, because it crosses that arc or one
// that overlaps it.
pub spec fn affects(arcs: [Arc], route: [ArcId], arc: ArcId) -> Bool {
  route.has(arc) or any crossed in route { are_overlapping(arcs, crossed, arc) }
}

// Whether light on the route goes through the lane more than once, and so collides with itself.
pub spec fn passes_twice(arcs: [Arc], route: [ArcId], lane: Lane) -> Bool {
  any later in 0..route.size, earlier in 0..later {
    arc_passes(arcs, route[earlier], lane) and arc_passes(arcs, route[later], lane)
  }
}

// Whether the arc's list has the span `first` just before the span `second`.
pub spec fn lists_in_a_row(arc: Arc, first: Str, second: Str) -> Bool {
  any at in 1..arc.span_names.size {
    arc.span_names[at - 1] == first and arc.span_names[at] == second
  }
}

// Whether no two arcs list the same two spans side by side in opposite orders.
pub spec fn agree_on_order(arcs: [Arc]) -> Bool {
  every later in 0..arcs.size, earlier in 0..later, first: Text, second: Text {
    not (lists_in_a_row(arcs[earlier], first, second)
      and lists_in_a_row(arcs[later], second, first))
  }
}

// Whether light on the arc goes straight from the span `before` into the span `after`.
spec fn leads_into(arc: Arc, before: Str, after: Str) -> Bool {
  match arc.direction {
    :forward => lists_in_a_row(arc, before, after)
    :backward => lists_in_a_row(arc, after, before)
  }
}

// Whether arcs overlap just when their light goes the same way, wherever two spans in a row show
// which way that is.
pub spec fn follows_the_light(arcs: [Arc]) -> Bool {
  every a in 0..arcs.size, b in 0..arcs.size, before: Text, after: Text {
    if a != b and leads_into(arcs[a], before, after) {
      if are_overlapping(arcs, a, b) {
        not leads_into(arcs[b], after, before)
      } else {
        not leads_into(arcs[b], before, after)
      }
    }
  }
}

pub proof fn one_order_follows_the_light(arcs: [Arc]) {
  require agree_on_order(arcs)

  claim follows_the_light(arcs)

  prove every a in 0..arcs.size, b in 0..arcs.size, first: Text, second: Text {
    if a != b
        and arcs[a].direction == arcs[b].direction
        and lists_in_a_row(arcs[a], first, second)
        and lists_in_a_row(arcs[b], first, second) {
      are_overlapping(arcs, a, b)
    }
  } by {
    prove arc_passes(arcs, a, (first, arcs[a].direction))
      and arc_passes(arcs, b, (first, arcs[a].direction))
  }
}

// The arcs that pass each lane.
type Users = Map<Lane, List<ArcId>>

spec fn has_users(users: Users, arcs: [Arc]) -> Bool {
  every lane: Lane, arc: ArcId {
    (users.get(lane) is some(listed) and listed.has(arc)) == arc_passes(arcs, arc, lane)
  }
}

// This goes by lanes, since the pairs of arcs that overlap can grow with the square of the input.
pub type Overlaps {
  pub readonly arcs: ProofOnly<List<Arc>>,
  users: Users,

  // The lanes that each arc shares with another. The rest of its spans cost a request nothing.
  shared: List<List<Lane>>,
}
  claim has_users(@users, @arcs)
  claim @shared.size == @arcs.size and every arc, lanes in @shared {
    every lane: Lane {
      lanes.has(lane)
        == (arc_passes(@arcs, arc, lane)
          and any other: ArcId { other != arc and arc_passes(@arcs, other, lane) })
    }
  }

fn users_of(arcs: [Arc]) -> Users {
  claim has_users(result, arcs)

  var users = Users()
  for id, arc in arcs {
    invariant has_users(users, arcs[..id])

    for done, span in arc.span_names {
      invariant every lane: Lane, user: ArcId {
        (users.get(lane) is some(listed) and listed.has(user))
          == (arc_passes(arcs[..id], user, lane)
            or (user == id and lane.1 == arc.direction and arc.span_names[..done].has(lane.0)))
      }

      users.get_or_insert((span, arc.direction), []).push(id)
    }
  }

  users
}

fn arcs_in(users: Users, lane: Lane) -> [ArcId] {
  users.get(lane) else panic("each lane of an arc is listed")
}

pub fn Overlaps.new(arcs: [Arc]) -> Overlaps {
  claim identical(result.arcs, arcs)

  users = users_of(arcs)
  shared = List.filled_by(arcs.size, id => {
    lanes = arcs[id].span_names.map(span => (span, arcs[id].direction))
    lanes.filter(lane => arcs_in(users, lane).any(other => other != id))
  })

  Overlaps { arcs: proof_only(arcs), users, shared }
}

pub fn Overlaps.arc_count(self) -> Size {
  claim result == @arcs.size

  @shared.size
}

// Returns whether any other arc overlaps this one.
pub fn Overlaps.involve(self, arc: ArcId) -> Bool {
  proved require arc < @arcs.size

  claim result == any other: ArcId { are_overlapping(@arcs, arc, other) }

  not @shared[arc].is_empty()
}

// Returns the arcs that overlap this one.
fn Overlaps.beside(self, arc: ArcId) -> Set<ArcId> {
  proved require arc < @arcs.size

  claim every other: ArcId { result.has(other) == are_overlapping(@arcs, arc, other) }

  var found = Set<ArcId>()
  lanes = @shared[arc]
  for done, lane in lanes {
    invariant every other: ArcId {
      found.has(other) == any at in 0..done { arc_passes(@arcs, other, lanes[at]) }
    }

    found.extend(arcs_in(@users, lane))
  }

  found.swap_remove(arc)
  found
}

// Returns the arcs that overlap any arc of the route.
fn Overlaps.along(self, route: [ArcId]) -> Set<ArcId> {
  proved require every arc in route { arc < @arcs.size }

  claim every other: ArcId {
    result.has(other) == any arc in route { are_overlapping(@arcs, arc, other) }
  }

  var found = Set<ArcId>()
  for arc in route { found.add_all(@beside(arc)) }

  found
}

// Returns the arcs on which a lightpath on the route uses up its slot.
pub fn Overlaps.affected_by(self, route: [ArcId]) -> List<ArcId> {
  proved require every arc in route { arc < @arcs.size }

  claim every arc: ArcId { result.has(arc) == affects(@arcs, route, arc) }

  route + @along(route).into_list()
}

pub spec fn has_no_repeat(positions: [Size]) -> Bool {
  every later in 0..positions.size, earlier in 0..later { positions[earlier] != positions[later] }
}

// Returns a lane that two arcs of the route both pass, if there is one.
pub fn Overlaps.repeated_lane(self, route: [ArcId]) -> Lane? {
  proved require every arc in route { arc < @arcs.size }
  proved require has_no_repeat(route)

  claim if result is some(lane) {
    passes_twice(@arcs, route, lane)
  } else {
    every lane: Lane { not passes_twice(@arcs, route, lane) }
  }

  var passed = Set<Lane>()
  for done, arc in route {
    invariant every lane: Lane {
      passed.has(lane) == any hop in 0..done { @shared[route[hop]].has(lane) }
    }

    invariant every later in 0..done, earlier in 0..later, lane: Lane {
      not (arc_passes(@arcs, route[earlier], lane) and arc_passes(@arcs, route[later], lane))
    }

    if @shared[arc].first_where(lane => passed.has(lane)) is some(lane) { return lane }
    passed.extend(@shared[arc])
  }

  none
}
