import ./helpers { arc_over }

// Returns the other arcs that a lightpath on this one affects.
fn Overlaps.beside(self, arc: ArcId) -> List<ArcId> {
  expect @affected_by([arc]).has(arc)
  @affected_by([arc]).filter(other => other != arc).sorted()
}

test "arcs overlap when they list a span and have the same direction, in any order" {
  direction = each(Direction.all)
  other = arc_over(each(["a"], ["b", "c"], ["b", "a"]), direction)
  overlaps = Overlaps([arc_over(["a", "b"], direction), other])
  expect overlaps.beside(0) == [1] and overlaps.beside(1) == [0]
}

test "arcs with opposite directions never overlap" {
  back = arc_over(each(["a"], ["a", "b"], ["b", "a"]), :backward)
  expect Overlaps([arc_over(["a", "b"], :forward), back]).beside(each(0, 1)).is_empty()
}

test "spans with the same strength and axis are still different fibers" {
  expect Overlaps([arc_over(["a"]), arc_over(["b"])]).beside(each(0, 1)).is_empty()
}

test "overlap isn't passed on" {
  overlaps = Overlaps([arc_over(["a", "b"]), arc_over(["b", "c"]), arc_over(["c", "d"])])
  expect overlaps.beside(0) == [1] and overlaps.beside(1) == [0, 2]
}

test "a route repeats a lane if any two of its arcs overlap, next to each other or not" {
  overlaps = Overlaps([arc_over(["a", "b"]), arc_over(["a", "b"], :backward), arc_over(["c", "b"])])
  expect overlaps.repeated_lane(each([0, 2], [2, 0], [0, 1, 2])) == ("b", :forward)
  expect overlaps.repeated_lane(each([0], [0, 1], [1, 2])) is none
}

test "a route may have two arcs that only overlap a third" {
  overlaps = Overlaps([arc_over(["a"]), arc_over(["b"]), arc_over(["a", "b"])])
  expect overlaps.repeated_lane([0, 1]) is none
}
