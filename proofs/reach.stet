// The searches give the sketches that truth.stet describes, by turns. These lemmas say the same in
// a user's terms, by nodes, ranks and walks.

part of reach

spec fn is_job_for(job: Job, ranks: [F64]) -> Bool {
  job.is_valid()
    and ranking.are_in_turn(job.sources, ranks)
    and ranking.are_usable(ranks, ranks.size, job.k)
}

proof fn sketches_keep_the_rules(job: Job, ranks: [F64], sketches: [Sketch]) {
  require is_job_for(job, ranks), job.are_sketches(sketches)

  claim every owner, own in sketches { has_true_distances(job.graph, owner, own) } by {
    distances_are_true(job, owner, own)
  }

  claim every owner, own in sketches { is_whole_where_exact(job.graph, owner, own, job.k) } by {
    exact_part_is_whole(job, owner, own)
  }

  claim every owner, own in sketches { has_lowest_ranks(job.graph, ranks, owner, own, job.k) } by {
    ranks_are_lowest(job, ranks, owner, own)
  }

  claim every owner, own in sketches { has_right_weights(job.graph, ranks, owner, own, job.k) } by {
    weights_are_right(job, ranks, owner, own)
  }
}

proof fn knows_sketch(job: Job, owner: Int, own: Sketch) {
  require job.is_sketch(owner, own)

  spec view = job.view(owner)

  claim own.estimated_from == own.entries.get(job.k)?.distance
    and every entry in own.entries { view.is_entry(entry) }
  claim every j in 0..own.entries.size {
    every i in 0..j { view.is_before(own.entries[i], own.entries[j]) }
  }

  claim every turn in 0..job.size() {
    if view.keeps(turn) {
      any entry in own.entries { turn_of(job.sources, entry.node) == turn }
    }
  }
}

proof fn distances_are_true(job: Job, owner: Int, own: Sketch) {
  require job.is_valid(), job.is_sketch(owner, own)

  claim has_true_distances(job.graph, owner, own)

  prove every entry in own.entries {
    entry.node != owner
      and entry.node < job.size()
      and entry.distance == distance(job.graph, owner, entry.node)
      and is_distance(job.graph, owner, entry.node, entry.distance)
  } by {
    walks.distance_is_shortest(job.graph, owner, entry.node)
  }
}

// The first k + 1 turns within a radius are all kept, so the sketch has that many entries there.
proof fn has_as_many_entries(job: Job, owner: Int, own: Sketch, end: Int, radius: Int) {
  spec view = job.view(owner)

  require job.is_valid(), job.is_sketch(owner, own), 0 <= end <= job.size()

  claim min(count_before(view.distances, end, radius), job.k + 1)
    <= entries_before(job, own.entries, end, radius)

  if end > 0 {
    has_as_many_entries(job, owner, own, end - 1, radius)
    one_more_turn(job, own.entries, end - 1, radius)
    if truth.is_within(view.distances[end - 1], radius)
        and count_before(view.distances, end - 1, radius) <= job.k {
      knows_sketch(job, owner, own)
    }
  }
}

spec fn entries_before(job: Job, entries: [Entry], end: Int, radius: Int) -> Int {
  claim 0 <= result <= entries.size

  last = entries.last() else return 0
  entries_before(job, entries[..entries.size - 1], end, radius)
    + Int(last.distance <= radius and turn_of(job.sources, last.node) < end)
}

proof fn one_more_turn(job: Job, entries: [Entry], turn: Int, radius: Int) {
  claim entries_before(job, entries, turn + 1, radius)
    >= entries_before(job, entries, turn, radius) + Int(any entry in entries {
      entry.distance <= radius and turn_of(job.sources, entry.node) == turn
    })

  if not entries.is_empty() {
    one_more_turn(job, entries[..entries.size - 1], turn, radius)
  }
}

proof fn far_entries_are_left_out(job: Job, entries: [Entry], radius: Int, count: Int) {
  require count >= 0, every at in count..entries.size { entries[at].distance > radius }

  claim entries_before(job, entries, job.size(), radius) <= count

  if entries.size > count {
    far_entries_are_left_out(job, entries[..entries.size - 1], radius, count)
  }
}

proof fn is_small_before_estimates(job: Job, owner: Int, own: Sketch, radius: Int) {
  require job.is_valid(), job.is_sketch(owner, own), radius < (own.estimated_from else no_path)

  claim count_before(job.view(owner).distances, job.size(), radius) <= job.k

  has_as_many_entries(job, owner, own, job.size(), radius)
  far_entries_are_left_out(job, own.entries, radius, job.k)
}

proof fn exact_part_is_whole(job: Job, owner: Int, own: Sketch) {
  require job.is_valid(), job.is_sketch(owner, own)

  claim is_whole_where_exact(job.graph, owner, own, job.k)

  limit = own.estimated_from else no_path
  view = job.view(owner)
  knows_sketch(job, owner, own)
  prove every entry in own.entries { entry.weight == 1.0 or entry.distance >= limit } by {
    if entry.distance < limit {
      truth.count_grows(
        view.distances,
        turn_of(job.sources, entry.node),
        entry.distance,
        job.size(),
        entry.distance,
      )
    }
  }

  prove every node in 0..job.size() {
    node == owner
      or own.entries.any(entry => entry.node == node)
      or is_at_least(job.graph, owner, node, limit)
  } by {
    radius = distance(job.graph, owner, node)
    walks.distance_is_shortest(job.graph, owner, node)
    if node != owner and radius < limit {
      truth.has_one_turn(job, node)
      is_small_before_estimates(job, owner, own, radius)
    }
  }
}

spec fn turns_under(sources: [Source], nodes: [Int], end: Int) -> Int {
  nodes.count(node => turn_of(sources, node) < end)
}

proof fn one_more_node(job: Job, nodes: [Int], turn: Int) {
  require job.is_valid(), 0 <= turn < job.size(), nodes.all_distinct(node => node)

  claim turns_under(job.sources, nodes, turn + 1)
    == turns_under(job.sources, nodes, turn) + Int(nodes.has(job.sources[turn].node))

  if not nodes.is_empty() { one_more_node(job, nodes[..nodes.size - 1], turn) }
}

proof fn counts_neighbors(job: Job, owner: Int, end: Int, radius: Int) {
  require job.is_valid(), 0 <= end <= job.size()

  spec others = neighborhood(job.graph, owner, radius)

  claim count_before(job.view(owner).distances, end, radius)
    == turns_under(job.sources, others, end)

  if end > 0 {
    counts_neighbors(job, owner, end - 1, radius)
    walks.neighbors_differ(job.graph, owner, radius)
    walks.is_in_neighborhood(job.graph, owner, job.sources[end - 1].node, radius)
    one_more_node(job, others, end - 1)
  }
}

proof fn counts_all_neighbors(job: Job, owner: Int, radius: Int) {
  require job.is_valid()

  spec others = neighborhood(job.graph, owner, radius)

  claim count_before(job.view(owner).distances, job.size(), radius) == others.size

  counts_neighbors(job, owner, job.size(), radius)
  walks.neighbors_differ(job.graph, owner, radius)
}

proof fn counts_lower_ranks(job: Job, ranks: [F64], owner: Int, radius: Int, node: Int) {
  require is_job_for(job, ranks), 0 <= node < job.size()

  spec turn = turn_of(job.sources, node)

  claim turn < job.size()
    and count_before(job.view(owner).distances, turn, radius)
      == count_lower(job.graph, ranks, owner, radius, node)

  others = neighborhood(job.graph, owner, radius)
  counts_neighbors(job, owner, turn, radius)
  prove every other in others {
    is_lower(ranks, other, node) == (turn_of(job.sources, other) < turn)
  }
}

proof fn ranks_are_lowest(job: Job, ranks: [F64], owner: Int, own: Sketch) {
  require is_job_for(job, ranks), job.is_sketch(owner, own)

  claim has_lowest_ranks(job.graph, ranks, owner, own, job.k)

  knows_sketch(job, owner, own)
  prove every entry in own.entries {
    entry.node < job.size() and job.view(owner).keeps(turn_of(job.sources, entry.node))
  }

  prove every node in 0..job.size() {
    radius = distance(job.graph, owner, node)
    own.entries.any(entry => entry.node == node)
      == (node != owner
        and radius < no_path
        and count_lower(job.graph, ranks, owner, radius, node) <= job.k)
  } by {
    counts_lower_ranks(job, ranks, owner, distance(job.graph, owner, node), node)
  }
}

proof fn weights_are_right(job: Job, ranks: [F64], owner: Int, own: Sketch) {
  require is_job_for(job, ranks), job.is_sketch(owner, own)

  claim has_right_weights(job.graph, ranks, owner, own, job.k)

  prove every entry in own.entries { has_right_weight(job.graph, ranks, owner, entry, job.k) } by {
    weight_is_right(job, ranks, owner, entry)
  }
}

proof fn weight_is_right(job: Job, ranks: [F64], owner: Int, entry: Entry) {
  spec view = job.view(owner)

  require is_job_for(job, ranks), view.is_entry(entry)

  claim has_right_weight(job.graph, ranks, owner, entry, job.k)

  own = turn_of(job.sources, entry.node)
  counts_all_neighbors(job, owner, entry.distance)
  if view.is_threshold(own, entry.distance) {
    threshold_gives_weight(job, ranks, owner, entry, own)
  }
}

proof fn threshold_gives_weight(job: Job, ranks: [F64], owner: Int, entry: Entry, turn: Int) {
  require is_job_for(job, ranks), job.view(owner).is_threshold(turn, entry.distance)
  require entry.weight
    == if turn == turn_of(job.sources, entry.node) { 0.0 } else { job.sources[turn].weight }

  claim has_right_weight(job.graph, ranks, owner, entry, job.k)

  node = job.sources[turn].node
  truth.count_grows(job.view(owner).distances, turn, entry.distance, job.size(), entry.distance)
  counts_all_neighbors(job, owner, entry.distance)
  counts_lower_ranks(job, ranks, owner, entry.distance, node)
  walks.is_in_neighborhood(job.graph, owner, node, entry.distance)
  ranking.threshold_has_a_weight(job.sources, ranks, job.k, turn)
}
