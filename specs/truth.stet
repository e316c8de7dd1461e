// What a sketch should be, in the terms that the searches use: a node is known by its turn, and a
// list of distances has one for each turn. Nothing here is compiled.

import ../edges { Edge, Graph }
import ../ranking { Source, has_each_once, turn_of }
import ../sketch { Entry, Sketch }
import ./walks { distance, no_path }

pub spec fn is_within(length: Int, radius: Int) -> Bool { length <= radius and length < no_path }

// How many of the turns before this one are within a radius.
pub spec fn count_before(distances: [Int], turn: Int, radius: Int) -> Int {
  opaque

  claim 0 <= result <= max(turn, 0)

  if turn <= 0 { return 0 }
  count_before(distances, turn - 1, radius)
    + Int(turn <= distances.size and is_within(distances[turn - 1], radius))
}

// Whether a turn is among the `keep` lowest at its own distance or nearer.
pub spec fn is_among_lowest(distances: [Int], turn: Int, keep: Int) -> Bool {
  0 <= turn < distances.size
    and distances[turn] < no_path
    and count_before(distances, turn, distances[turn]) < keep
}

// The job that the searches are given.
pub spec data Job { graph: Graph, sources: List<Source>, k: Int }

pub spec fn Job.size(self) -> Int { @sources.size }

// The searches count a node among its own finds, so they keep one more than its sketch does.
pub spec fn Job.keep(self) -> Int { min(@k, @sources.size) + 2 }

pub spec fn Job.is_valid(self) -> Bool {
  opaque

  claim if result {
    @k >= 1 and @sources.size == @graph.node_count() and @sources.size <= 1 << 31
  }

  @k >= 1 and @sources.size == @graph.node_count() and has_each_once(@sources)
}

pub spec fn Job.distances_from(self, owner: Int) -> List<Int> {
  opaque

  claim result.size == @sources.size
  claim every turn in 0..result.size {
    result[turn] == distance(@graph, owner, @sources[turn].node)
  }

  @sources.map(source => distance(@graph, owner, source.node))
}

// One node's distances to the others. It has no path to itself here, so that it isn't counted.
pub spec data View { distances: List<Int>, sources: List<Source>, k: Int }

pub spec fn Job.view(self, owner: Int) -> View {
  opaque

  claim result.k == @k and identical(result.sources, @sources)
  claim result.distances.size == @sources.size
  claim every turn in 0..@sources.size {
    result.distances[turn]
      == if @sources[turn].node == owner { no_path } else { @distances_from(owner)[turn] }
  }

  View {
    distances: @sources.map(source => if source.node == owner {
      no_path
    } else {
      distance(@graph, owner, source.node)
    }),
    sources: @sources,
    k: @k,
  }
}

pub spec fn View.keeps(self, turn: Int) -> Bool { is_among_lowest(@distances, turn, @k + 1) }

// Whether a turn is the one that comes just after the k lowest within a radius.
pub spec fn View.is_threshold(self, turn: Int, radius: Int) -> Bool {
  0 <= turn < @distances.size
    and is_within(@distances[turn], radius)
    and count_before(@distances, turn, radius) == @k
}

pub spec fn View.is_entry(self, entry: Entry) -> Bool {
  opaque
  own = turn_of(@sources, entry.node)
  radius = entry.distance
  @keeps(own)
    and @distances[own] == radius
    and if @is_threshold(own, radius) {
      entry.weight == 0.0
    } else if count_before(@distances, @distances.size, radius) <= @k {
      entry.weight == 1.0
    } else {
      any turn in 0..@sources.size {
        @is_threshold(turn, radius) and entry.weight == @sources[turn].weight
      }
    }
}

pub spec fn View.is_before(self, a: Entry, b: Entry) -> Bool {
  a.distance < b.distance
    or (a.distance == b.distance and turn_of(@sources, a.node) < turn_of(@sources, b.node))
}

// Whether these are all of the entries within a radius, in order.
pub spec fn View.has_entries(self, entries: [Entry], radius: Int) -> Bool {
  opaque
  (every entry in entries { @is_entry(entry) and entry.distance <= radius })
    and (every j in 0..entries.size {
      every i in 0..j { @is_before(entries[i], entries[j]) }
    })
    and every turn in 0..@distances.size {
      if @keeps(turn) and @distances[turn] <= radius {
        any entry in entries { turn_of(@sources, entry.node) == turn }
      }
    }
}

pub spec fn Job.is_sketch(self, owner: Int, own: Sketch) -> Bool {
  opaque
  @view(owner).has_entries(own.entries, no_path)
    and own.estimated_from == own.entries.get(@k)?.distance
}

pub spec fn Job.are_sketches(self, sketches: [Sketch]) -> Bool {
  sketches.size == @size() and every owner, own in sketches { @is_sketch(owner, own) }
}

// A later turn or a larger radius has no fewer, and more if it takes in the earlier turn itself.
pub proof fn count_grows(distances: [Int], turn: Int, radius: Int, later: Int, larger: Int) {
  require 0 <= turn <= later, radius <= larger
  decreases later

  claim count_before(distances, turn, radius)
      + Int(turn < later and turn < distances.size and is_within(distances[turn], larger))
    <= count_before(distances, later, larger)

  if turn < later { count_grows(distances, turn, radius, later - 1, larger) }
}

pub proof fn count_is_no_more(fewer: [Int], radius: Int, more: [Int], larger: Int, turn: Int) {
  require fewer.size == more.size
  require every at in 0..min(turn, fewer.size) {
    if is_within(fewer[at], radius) { is_within(more[at], larger) }
  }

  claim count_before(fewer, turn, radius) <= count_before(more, turn, larger)

  if turn > 0 { count_is_no_more(fewer, radius, more, larger, turn - 1) }
}

pub proof fn has_one_turn(job: Job, node: Int) {
  require job.is_valid(), 0 <= node < job.size()

  spec own = turn_of(job.sources, node)

  claim own < job.size() and job.distances_from(node)[own] == 0
  claim every turn, source in job.sources { (source.node == node) == (turn == own) }
}

pub proof fn counts_without_owner(job: Job, owner: Int, turn: Int, radius: Int) {
  require job.is_valid(), 0 <= owner < job.size(), 0 <= turn <= job.size(), 0 <= radius

  claim count_before(job.distances_from(owner), turn, radius)
    == count_before(job.view(owner).distances, turn, radius)
      + Int(turn_of(job.sources, owner) < turn)

  if turn > 0 { counts_without_owner(job, owner, turn - 1, radius) }
}

// What a sketch keeps, the searches keep too.
pub proof fn kept_is_searched_for(job: Job, owner: Int, turn: Int) {
  require job.is_valid(), 0 <= owner < job.size(), job.view(owner).keeps(turn)

  claim is_among_lowest(job.distances_from(owner), turn, job.keep())
  claim job.distances_from(owner)[turn] == job.view(owner).distances[turn]

  counts_without_owner(job, owner, turn, job.distances_from(owner)[turn])
}

// A node has all that its neighbor has, if the radius also covers the edge.
pub proof fn reaches_through(job: Job, edge: Edge, radius: Int) {
  require job.graph.has_link(edge)

  claim lies_inside(
    job.distances_from(edge.to),
    radius,
    job.distances_from(edge.from),
    radius + edge.length,
  )

  prove every turn, source in job.sources {
    if is_within(job.distances_from(edge.to)[turn], radius) {
      is_within(job.distances_from(edge.from)[turn], radius + edge.length)
    }
  } by {
    walks.one_edge_farther(job.graph, edge, source.node)
  }
}

// Whether all that's within one radius in one list is within another in the other.
pub spec fn lies_inside(fewer: [Int], radius: Int, more: [Int], larger: Int) -> Bool {
  fewer.size == more.size and every turn in 0..fewer.size {
    if is_within(fewer[turn], radius) { is_within(more[turn], larger) }
  }
}
