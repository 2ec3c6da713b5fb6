// Finds the arcs that overlap, which is to pass the same span in the same direction.
import ./network { Arc, ArcId, Direction }
import ./repeats { has_no_repeat }

// One way through one span, by its name. The slots of the lightpaths in it mustn't overlap.
pub type Lane = (Text, Direction)

pub spec fn arc_passes(arcs: [Arc], arc: Int, lane: Lane) -> Bool {
  0 <= arc < arcs.size and arcs[arc].direction == lane.1 and arcs[arc].span_names.has(lane.0)
}

pub spec fn are_overlapping(arcs: [Arc], a: Int, b: Int) -> Bool {
  a != b and any lane: Lane { arc_passes(arcs, a, lane) and arc_passes(arcs, b, lane) }
}

// Whether a lightpath on this route uses up its slot on the arc, because it crosses that arc or one
// that overlaps it.
pub spec fn affects(arcs: [Arc], route: [ArcId], arc: ArcId) -> Bool {
  route.has(arc) or any crossed in route { are_overlapping(arcs, crossed, arc) }
}

// Whether light on the route goes through the lane more than once, and so collides with itself.
pub spec fn passes_twice(arcs: [Arc], route: [ArcId], lane: Lane) -> Bool {
  any later in 0..route.size, earlier in 0..later {
    arc_passes(arcs, route[earlier], lane) and arc_passes(arcs, route[later], lane)
  }
}

// The arcs that pass each lane.
type Users = Map<Lane, List<ArcId>>

spec fn has_users(users: Users, arcs: [Arc]) -> Bool {
  every lane: Lane, arc: ArcId {
    (users.get(lane) is some(listed) and listed.has(arc)) == arc_passes(arcs, arc, lane)
  }
}

// This goes by lanes, since the pairs of arcs that overlap can grow with the square of the input.
pub type Overlaps {
  pub readonly arcs: ProofOnly<List<Arc>>,
  users: Users,

  // The lanes that each arc shares with another. The rest of its spans cost a request nothing.
  shared: List<List<Lane>>,
}
  claim has_users(@users, @arcs)
  claim @shared.size == @arcs.size and every arc, lanes in @shared {
    every lane: Lane {
      lanes.has(lane)
        == (arc_passes(@arcs, arc, lane)
          and any other: ArcId { other != arc and arc_passes(@arcs, other, lane) })
    }
  }

fn users_of(arcs: [Arc]) -> Users {
  claim has_users(result, arcs)

  var users = Users()
  for id, arc in arcs {
    invariant has_users(users, arcs[..id])

    for done, span in arc.span_names {
      invariant every lane: Lane, user: ArcId {
        (users.get(lane) is some(listed) and listed.has(user))
          == (arc_passes(arcs[..id], user, lane)
            or (user == id and lane.1 == arc.direction and arc.span_names[..done].has(lane.0)))
      }

      users.get_or_insert((span, arc.direction), []).push(id)
    }
  }

  users
}

fn arcs_in(users: Users, lane: Lane) -> [ArcId] {
  users.get(lane) else panic("each lane of an arc is listed")
}

pub fn Overlaps.new(arcs: [Arc]) -> Overlaps {
  claim identical(result.arcs, arcs)

  users = users_of(arcs)
  shared = List.filled_by(arcs.size, id => {
    lanes = arcs[id].span_names.map(span => (span, arcs[id].direction))
    lanes.filter(lane => arcs_in(users, lane).any(other => other != id))
  })

  Overlaps { arcs: proof_only(arcs), users, shared }
}

pub fn Overlaps.arc_count(self) -> Size {
  claim result == @arcs.size

  @shared.size
}

// Returns whether any other arc overlaps this one.
pub fn Overlaps.involve(self, arc: ArcId) -> Bool {
  proved require arc < @arcs.size

  claim result == any other: ArcId { are_overlapping(@arcs, arc, other) }

  not @shared[arc].is_empty()
}

// Returns the arcs on which a lightpath on the route uses up its slot.
pub fn Overlaps.affected_by(self, route: [ArcId]) -> List<ArcId> {
  proved require every arc in route { arc < @arcs.size }

  claim every arc: ArcId { result.has(arc) == affects(@arcs, route, arc) }

  var affected = Set<ArcId>()
  for hops, crossed in route {
    invariant every arc: ArcId { affected.has(arc) == affects(@arcs, route[..hops], arc) }

    affected.add(crossed)
    lanes = @shared[crossed]
    for done, lane in lanes {
      invariant every arc: ArcId {
        affected.has(arc)
          == (affects(@arcs, route[..hops], arc)
            or arc == crossed
            or any at in 0..done { arc_passes(@arcs, arc, lanes[at]) })
      }

      affected.extend(arcs_in(@users, lane))
    }
  }

  affected.into_list()
}

// Returns a lane that two arcs of the route both pass, if there is one.
pub fn Overlaps.repeated_lane(self, route: [ArcId]) -> Lane? {
  proved require every arc in route { arc < @arcs.size }
  proved require has_no_repeat(route)

  claim if result is some(lane) {
    passes_twice(@arcs, route, lane)
  } else {
    every lane: Lane { not passes_twice(@arcs, route, lane) }
  }

  var passed = Set<Lane>()
  for done, arc in route {
    invariant every lane: Lane {
      passed.has(lane) == any hop in 0..done { @shared[route[hop]].has(lane) }
    }

    invariant every later in 0..done, earlier in 0..later, lane: Lane {
      not (arc_passes(@arcs, route[earlier], lane) and arc_passes(@arcs, route[later], lane))
    }

    if @shared[arc].first_where(lane => passed.has(lane)) is some(lane) { return lane }
    passed.extend(@shared[arc])
  }

  none
}
