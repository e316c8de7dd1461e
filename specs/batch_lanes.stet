// Why `weigh` in finds.stet gives a node's sketch, told for one lane. Nothing here is compiled.

import ../ranking { Source, turn_of }
import ../sketch { Entry, Weight }
import ./truth { View, count_before }
import ./walks { no_path }

pub spec data Near { distance: Int, node: u32 }

// What's moving down a list when it gets to a position, if `near` is put in.
pub spec fn carried(list: [Near], near: Near, at: Int) -> Near {
  opaque
  if not (0 < at <= list.size) { return near }
  if near.distance < list[at - 1].distance { list[at - 1] } else { carried(list, near, at - 1) }
}

pub spec fn inserted(list: [Near], near: Near) -> List<Near> {
  opaque

  claim result.size == list.size
  claim every at, one in list {
    result[at] == if near.distance < one.distance { carried(list, near, at) } else { one }
  }

  range_list(0, list.size).map(at => {
    one = list.get(at) else near
    if near.distance < one.distance { carried(list, near, at) } else { one }
  })
}

// What `weigh` holds for a lane. `out` has the entries that were pushed out, nearest first, and
// `fringe` is the distance of the first of those.
pub spec data Lane {
  nearest: List<Near>,
  fringe: Int,
  weight: Weight,
  count: Int,
  out: List<Entry>,
}

// The node's true distances, and the number that stands for no path.
pub spec data Scope { view: View, endless: Int }

pub spec fn entry_for(near: Near, weight: Weight, endless: Int) -> List<Entry> {
  if 0 <= near.distance < endless <= no_path {
    [Entry { distance: near.distance, node: near.node, weight }]
  } else {
    []
  }
}

// What one find does to a lane.
pub spec fn Scope.step(self, lane: Lane, found: Int, source: Source) -> Lane {
  near = Near { distance: found, node: source.node }
  pushed = carried(lane.nearest, near, lane.nearest.size)
  weight = if pushed.distance < lane.fringe { source.weight } else { lane.weight }
  Lane {
    nearest: inserted(lane.nearest, near),
    fringe: min(lane.fringe, pushed.distance),
    weight,
    count: lane.count + Int(found < lane.fringe),
    out: if found < lane.fringe {
      entry_for(pushed, if pushed.node == source.node { 0.0 } else { weight }, @endless) + lane.out
    } else {
      lane.out
    },
  }
}

pub spec fn Scope.entries_from(self, lane: Lane, at: Int) -> List<Entry> {
  decreases lane.nearest.size - at

  near = lane.nearest.get(at) else return lane.out
  entry_for(near, if near.distance == lane.fringe { lane.weight } else { 1.0 }, @endless)
    + @entries_from(lane, at + 1)
}

pub spec fn Scope.is_valid(self) -> Bool {
  opaque

  claim if result {
    @view.k >= 1 and 0 < @endless <= no_path and @view.distances.size == @view.sources.size
  }

  @view.k >= 1
    and 0 < @endless <= no_path
    and @view.distances.size == @view.sources.size
    and every turn, source in @view.sources {
      turn_of(@view.sources, source.node) == turn
        and (0 <= @view.distances[turn] < @endless or @view.distances[turn] == no_path)
    }
}

// Whether a turn may come with this distance.
pub spec fn Scope.is_fair(self, turn: Int, found: Int) -> Bool {
  if @view.keeps(turn) {
    found == @view.distances[turn]
  } else {
    found >= @endless or (found >= 0 and count_before(@view.distances, turn, found) > @view.k)
  }
}

// Whether a lane is right for the turns before this one.
pub spec fn Scope.is_lane(self, lane: Lane, turn: Int) -> Bool {
  opaque

  claim if result { lane.count >= 0 and lane.fringe <= @endless }

  @has_shape(lane)
    and @has_nearest(lane, turn)
    and @has_counts(lane, turn)
    and @has_out(lane)
    and @has_all(lane, turn)
}

spec fn Scope.held(self, lane: Lane) -> Int { min(lane.count, @view.k) }

spec fn Scope.turn(self, node: u32) -> Int { turn_of(@view.sources, node) }

spec fn Scope.is_before(self, a: Near, b: Near) -> Bool {
  a.distance < b.distance or (a.distance == b.distance and @turn(a.node) < @turn(b.node))
}

spec fn near_of(entry: Entry) -> Near { Near { distance: entry.distance, node: entry.node } }

spec fn Scope.has_shape(self, lane: Lane) -> Bool {
  @view.k >= 1
    and 0 <= @held(lane) <= lane.nearest.size <= @view.k
    and lane.out.size == lane.count - @held(lane)
    and if lane.count > @view.k {
      0 <= lane.fringe < @endless
        and lane.fringe == lane.out[0].distance
        and @is_before(lane.nearest[@view.k - 1], near_of(lane.out[0]))
    } else {
      lane.fringe == @endless
    }
}

spec fn Scope.is_held(self, near: Near, turn: Int) -> Bool {
  own = @turn(near.node)
  own < turn
    and own < @view.distances.size
    and near.distance == @view.distances[own]
    and 0 <= near.distance < @endless
    and count_before(@view.distances, own, near.distance) < @view.k
}

spec fn Scope.has_nearest(self, lane: Lane, turn: Int) -> Bool {
  opaque
  (every at, near in lane.nearest {
    if at < @held(lane) { @is_held(near, turn) } else { near.distance == @endless }
  })
    and every j in 0..min(@held(lane), lane.nearest.size) {
      every i in 0..j { @is_before(lane.nearest[i], lane.nearest[j]) }
    }
}

// The distance of the nearest so far, the second nearest, and so on up to the fringe.
spec fn Scope.distance_at(self, lane: Lane, at: Int) -> Int {
  if at < 0 {
    0
  } else if at < lane.nearest.size {
    lane.nearest[at].distance
  } else if at < @view.k {
    @endless
  } else {
    lane.fringe
  }
}

spec fn Scope.has_counts(self, lane: Lane, turn: Int) -> Bool {
  opaque
  every at in 0..@view.k + 1 {
    every radius in 0..@endless { @counts_at(lane, turn, at, radius) }
  }
}

spec fn Scope.counts_at(self, lane: Lane, turn: Int, at: Int, radius: Int) -> Bool {
  opaque
  (count_before(@view.distances, turn, radius) > at) == (@distance_at(lane, at) <= radius)
}

spec fn Scope.is_weight(self, weight: Weight, radius: Int) -> Bool {
  any turn in 0..@view.sources.size {
    @view.is_threshold(turn, radius) and weight == @view.sources[turn].weight
  }
}

spec fn Scope.are_entries(self, entries: [Entry]) -> Bool {
  opaque
  (every entry in entries { @view.is_entry(entry) }) and every j in 0..entries.size {
    every i in 0..j { @view.is_before(entries[i], entries[j]) }
  }
}

spec fn Scope.has_out(self, lane: Lane) -> Bool {
  @are_entries(lane.out) and (lane.count <= @view.k or @is_weight(lane.weight, lane.fringe))
}

spec fn Scope.lists(self, lane: Lane, turn: Int) -> Bool {
  (any near in lane.nearest { near.distance < @endless and @turn(near.node) == turn })
    or any entry in lane.out { @turn(entry.node) == turn }
}

spec fn Scope.has_all(self, lane: Lane, turn: Int) -> Bool {
  opaque
  every earlier in 0..turn {
    if @view.keeps(earlier) { @lists(lane, earlier) }
  }
}

proof fn knows_count(scope: Scope, lane: Lane, turn: Int, at: Int, radius: Int) {
  require scope.has_counts(lane, turn), 0 <= at <= scope.view.k, 0 <= radius < scope.endless

  claim (count_before(scope.view.distances, turn, radius) > at)
    == (scope.distance_at(lane, at) <= radius)
}

pub proof fn takes_blanks(scope: Scope, lane: Lane, turn: Int, longer: [Near]) {
  require scope.is_valid(),
    scope.is_lane(lane, turn),
    lane.nearest.is_prefix_of(longer),
    longer.size <= scope.view.k
  require every at in lane.nearest.size..longer.size { longer[at].distance == scope.endless }

  spec next = Lane { ..lane, nearest: longer }

  claim scope.is_lane(next, turn)
}

// Turns that aren't kept change nothing.
pub proof fn skips(scope: Scope, lane: Lane, from: Int, to: Int) {
  require scope.is_valid(), scope.is_lane(lane, from), 0 <= from <= to <= scope.view.sources.size
  require every turn in from..to { not scope.view.keeps(turn) }
  decreases to

  claim scope.is_lane(lane, to)

  if from < to { skips(scope, lane, from, to - 1) }
}

// Where a node goes in a list that's in order.
spec fn place_for(list: [Near], distance: Int) -> Int {
  claim 0 <= result <= list.size and (result == list.size or distance < list[result].distance)
  claim every at in 0..result { list[at].distance <= distance }

  list.find_where(one => distance < one.distance) else list.size
}

// Whether a node has been put in at a position, and pushed out the last.
spec fn is_shifted(list: [Near], near: Near, place: Int, after: [Near], pushed: Near) -> Bool {
  0 <= place <= list.size
    and (every at, one in list { (at < place) == (one.distance <= near.distance) })
    and after.size == list.size
    and (every at, one in after {
      one == if at < place { list[at] } else if at == place { near } else { list[at - 1] }
    })
    and pushed == if place == list.size { near } else { list[list.size - 1] }
}

proof fn inserting_shifts(list: [Near], near: Near) {
  require list.sorted((a, b) => a.distance < b.distance)

  spec place = place_for(list, near.distance)

  claim is_shifted(list, near, place, inserted(list, near), carried(list, near, list.size))
}

pub proof fn far_find_changes_nothing(
  scope: Scope,
  lane: Lane,
  turn: Int,
  found: Int,
  source: Source,
) {
  require scope.is_valid(), scope.is_lane(lane, turn), found >= lane.fringe

  claim identical(scope.step(lane, found, source), lane)

  unfold scope.is_lane(lane, turn)
  near = Near { distance: found, node: source.node }
  inserting_shifts(lane.nearest, near)
}

pub proof fn takes_find(scope: Scope, lane: Lane, turn: Int, found: Int) {
  require scope.is_valid(),
    scope.is_lane(lane, turn),
    0 <= turn < scope.view.sources.size,
    scope.is_fair(turn, found)
  require lane.nearest.size == scope.view.k or lane.count < lane.nearest.size

  spec source = scope.view.sources[turn]

  claim scope.is_lane(scope.step(lane, found, source), turn + 1)

  if found < scope.endless { knows_count(scope, lane, turn, scope.view.k, found) }
  if scope.view.keeps(turn) {
    near = Near { distance: found, node: source.node }
    next = scope.step(lane, found, source)
    inserting_shifts(lane.nearest, near)
    change = Change {
      scope,
      lane,
      next,
      turn,
      near,
      place: place_for(lane.nearest, found),
      pushed: carried(lane.nearest, near, lane.nearest.size),
    }

    keeps_nearest(change)
    keeps_counts(change)
    keeps_out(change)
    keeps_all(change)
  }
}

// What a find that's kept does.
spec data Change {
  scope: Scope,
  lane: Lane,
  next: Lane,
  turn: Int,
  near: Near,
  place: Int,
  pushed: Near,
}

spec fn Change.is_valid(self) -> Bool {
  Change { scope, lane, next, turn, near, place, pushed } = self
  scope.is_valid()
    and 0 <= turn < scope.view.sources.size
    and scope.has_shape(lane)
    and scope.has_nearest(lane, turn)
    and scope.has_counts(lane, turn)
    and scope.has_out(lane)
    and scope.has_all(lane, turn)
    and (lane.nearest.size == scope.view.k or lane.count < lane.nearest.size)
    and scope.turn(near.node) == turn
    and near.distance == scope.view.distances[turn]
    and 0 <= near.distance < lane.fringe
    and is_shifted(lane.nearest, near, place, next.nearest, pushed)
    and next.fringe == min(lane.fringe, pushed.distance)
    and next.count == lane.count + 1
    and next.weight
      == (if pushed.distance < lane.fringe { scope.view.sources[turn].weight } else { lane.weight })
    and identical(
      next.out,
      entry_for(pushed, if pushed.node == near.node { 0.0 } else { next.weight }, scope.endless)
        + lane.out,
    )
}

// A blank is pushed out until the lane has k others, and from then on the farthest of those or the
// find itself.
proof fn knows_pushed(change: Change) {
  spec (scope, lane, pushed, k) = (change.scope, change.lane, change.pushed, change.scope.view.k)

  require change.is_valid()

  claim change.place <= scope.held(lane) and change.near.distance <= pushed.distance <= lane.fringe
  claim if lane.count < k {
    pushed.distance == scope.endless
  } else {
    pushed.distance < scope.endless
      and pushed.distance == max(lane.nearest[k - 1].distance, change.near.distance)
      and (change.place == k or scope.is_held(pushed, change.turn))
  }
}

proof fn keeps_nearest(change: Change) {
  spec (scope, lane, next, turn, k) =
    (change.scope, change.lane, change.next, change.turn, change.scope.view.k)

  require change.is_valid()

  claim scope.has_nearest(next, turn + 1) and scope.has_shape(next)

  knows_pushed(change)
  knows_count(scope, lane, turn, k - 1, change.near.distance)
}

proof fn keeps_counts(change: Change) {
  spec (scope, lane, next, turn) = (change.scope, change.lane, change.next, change.turn)

  require change.is_valid()

  claim scope.has_counts(next, turn + 1)

  prove every at in 0..scope.view.k + 1 {
    every radius in 0..scope.endless { scope.counts_at(next, turn + 1, at, radius) }
  } by {
    if at > 0 { knows_count(scope, lane, turn, at - 1, radius) }
  }
}

proof fn comes_first(scope: Scope, entry: Entry, entries: [Entry]) {
  require scope.view.is_entry(entry),
    scope.are_entries(entries),
    entries.is_empty() or scope.view.is_before(entry, entries[0])

  claim scope.are_entries([entry] + entries)
}

proof fn keeps_out(change: Change) {
  spec (scope, lane, next, turn, k) =
    (change.scope, change.lane, change.next, change.turn, change.scope.view.k)

  require change.is_valid()

  claim scope.has_out(next)

  if lane.count >= k {
    entry = next.out[0]
    knows_count(scope, lane, turn, k - 1, entry.distance)
    knows_count(scope, lane, turn, k, entry.distance)

    comes_first(scope, entry, lane.out)
  }
}

proof fn keeps_all(change: Change) {
  spec (scope, lane, next, turn) = (change.scope, change.lane, change.next, change.turn)

  require change.is_valid()

  claim scope.has_all(next, turn + 1)

  prove scope.lists(next, turn) by {
    if change.place < next.nearest.size { prove next.nearest[change.place] == change.near }
  }

  prove every at, near in lane.nearest {
    if near.distance < scope.endless { scope.lists(next, scope.turn(near.node)) }
  } by {
    if at < change.place { prove next.nearest[at] == near }
  }
}

proof fn lists_from(scope: Scope, lane: Lane, at: Int) {
  spec size = scope.view.sources.size
  spec entries = scope.entries_from(lane, at)
  spec rest = max(scope.held(lane) - at, 0)

  require scope.is_valid(), scope.is_lane(lane, size), 0 <= at <= lane.nearest.size
  decreases lane.nearest.size - at

  claim scope.are_entries(entries)
    and entries.size == rest + lane.out.size
    and identical(entries[rest..], lane.out)
  claim every i in 0..rest {
    at + i < lane.nearest.size and near_of(entries[i]) == lane.nearest[at + i]
  }

  unfold scope.has_nearest(lane, size)
  if at < lane.nearest.size {
    lists_from(scope, lane, at + 1)
    if at < scope.held(lane) {
      later = scope.entries_from(lane, at + 1)
      entry = entries[0]
      prove identical(entries, [entry] + later) and near_of(entry) == lane.nearest[at]
      knows_count(scope, lane, size, scope.view.k, entry.distance)

      comes_first(scope, entry, later)
    }
  }
}

pub proof fn ends_as_sketch(scope: Scope, lane: Lane) {
  spec size = scope.view.sources.size
  spec entries = scope.entries_from(lane, 0)

  require scope.is_valid(), scope.is_lane(lane, size)

  claim entries.size == lane.count and scope.view.has_entries(entries, no_path)

  lists_from(scope, lane, 0)
  unfold scope.has_all(lane, size)
}
