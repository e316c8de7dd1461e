part of proved

proof fn more_entries_weigh_more(entries: [Entry], fewer: Int, more: Int) {
  require 0 <= fewer <= more <= entries.size

  claim total_weight(entries[..fewer]) <= total_weight(entries[..more])
}

// Whether a sketch is marked exact within a radius just when it should be, and then has the nodes
// that pass, once each, at their true distances and with a weight of 1.
spec fn Study.is_answered_within(self, owner: Int, own: Sketch, radius: Int) -> Bool {
  opaque
  (not (own.estimated_from is some(limit) and limit <= radius)) == @is_small(owner, radius)
    and (not @is_small(owner, radius) or are_just(own.entries, radius, @passing(owner, radius)))
}

spec fn Study.is_answered_by(self, owner: Int, own: Sketch) -> Bool {
  opaque
  (every entry in own.entries { entry.distance == distance(@graph, owner, entry.node) })
    and every radius: Int { @is_answered_within(owner, own, radius) }
}

// Whether the entries within a radius are these nodes, once each, and each has a weight of 1.
spec fn are_just(entries: [Entry], radius: Int, nodes: [Int]) -> Bool {
  nodes.all_distinct(node => node)
    and entries.all_distinct(entry => entry.node)
    and (every entry in entries {
      entry.distance > radius or (nodes.has(entry.node) and entry.weight == 1.0)
    })
    and every node in nodes {
      any entry in entries { entry.node == node and entry.distance <= radius }
    }
}

proof fn exact_just_when_small(graph: Graph, owner: Int, own: Sketch, k: Int, radius: Int) {
  require has_true_distances(graph, owner, own), is_whole_where_exact(graph, owner, own, k)
  require k >= 1, own.entries.sorted((a, b) => a.distance < b.distance)

  spec others = neighborhood(graph, owner, radius)
  spec is_exact = not (own.estimated_from is some(limit) and limit <= radius)

  claim is_exact == (others.size <= k)
  claim if is_exact { are_just(own.entries, radius, others) }

  prove every entry in own.entries { others.has(entry.node) == (entry.distance <= radius) } by {
    has_its_distance(graph, owner, entry.node, entry.distance)
    walks.is_in_neighborhood(graph, owner, entry.node, radius)
  }

  walks.neighbors_differ(graph, owner, radius)
  if is_exact {
    prove every node in others {
      any entry in own.entries { entry.node == node }
    } by {
      walks.is_in_neighborhood(graph, owner, node, radius)
      walks.distance_is_shortest(graph, owner, node)
      prove not walks.is_at_least(graph, owner, node, own.estimated_from else no_path)
    }

    prove every entry in own.entries { entry.distance < no_path } by {
      has_its_distance(graph, owner, entry.node, entry.distance)
    }

    ones_count_the_nodes(own.entries, radius, others)
  } else {
    pigeonhole(own.entries[..k + 1], entry => Int(entry.node), others)
  }
}

proof fn has_its_distance(graph: Graph, from: Int, to: Int, length: Int) {
  require walks.is_distance(graph, from, to, length)

  claim length == distance(graph, from, to) and length < no_path

  walks.distance_is_shortest(graph, from, to)
  prove every walk: walks.Walk {
    if walks.leads(graph, walk.edges, from, to) { distance(graph, from, to) < no_path }
  } by {
    walks.a_walk_has_a_distance(graph, walk.edges, from, to)
  }
}

proof fn sketch_answers(study: Study, owner: Int, whole: Sketch, own: Sketch) {
  require study.k >= 1,
    has_true_distances(study.graph, owner, whole),
    is_whole_where_exact(study.graph, owner, whole, study.k)
  require own.estimated_from == whole.estimated_from,
    identical(own.entries, whole.entries.filter(entry => study.test.passes(entry.node)))

  claim study.is_answered_by(owner, own)

  prove every entry in whole.entries {
    entry.distance == distance(study.graph, owner, entry.node)
  } by {
    has_its_distance(study.graph, owner, entry.node, entry.distance)
  }

  prove every radius: Int { study.is_answered_within(owner, own, radius) } by {
    exact_just_when_small(study.graph, owner, whole, study.k, radius)
    if study.is_small(owner, radius) {
      filtered_are_just(whole.entries, radius, neighborhood(study.graph, owner, radius), study.test)
    }
  }
}

proof fn filtered_are_just(entries: [Entry], radius: Int, nodes: [Int], test: Test) {
  require are_just(entries, radius, nodes)

  claim are_just(
    entries.filter(entry => test.passes(entry.node)),
    radius,
    nodes.filter(node => test.passes(node)),
  )
}

proof fn counts_right(study: Study, owner: Int, own: Sketch, radius: Int) {
  require study.is_answered_by(owner, own), Int.min_value() <= radius <= no_path

  spec within = own.entries[..end_of_radius(own.entries, radius)]

  claim is_exact_within(own.estimated_from, radius) == study.is_small(owner, radius)
  claim if study.is_small(owner, radius) {
    are_just(own.entries, radius, study.passing(owner, radius))
      and within.size == study.passing(owner, radius).size
      and total_weight(within) == F64(study.passing(owner, radius).size)
  }

  unfold study.is_answered_by(owner, own)
  prove study.is_answered_within(owner, own, radius)
  unfold study.is_answered_within(owner, own, radius)
  if study.is_small(owner, radius) {
    ones_count_the_nodes(own.entries, radius, study.passing(owner, radius))
  }
}

proof fn scores_right(study: Study, owner: Int, own: Sketch) {
  require study.is_answered_by(owner, own)

  spec true_distances = study.distances(owner, no_path)

  claim (own.estimated_from is none) == study.is_small(owner, no_path)
  claim if own.estimated_from is none {
    identical(total_closeness(own.entries), harmonic_sum(true_distances.sorted()))
  }

  counts_right(study, owner, own, no_path)
  if own.estimated_from is none {
    nodes = own.entries.map(entry => Int(entry.node))
    stored = own.entries.map(entry => entry.distance)
    unfold study.is_answered_by(owner, own)
    same_members_are_a_permutation(nodes, study.passing(owner, no_path))
    permutation_map(
      nodes,
      study.passing(owner, no_path),
      node => distance(study.graph, owner, node),
    )
    prove stored == nodes.map(node => distance(study.graph, owner, node))
    prove stored == true_distances.sorted()
    ones_are_harmonic(own.entries)
  }
}

proof fn same_members_are_a_permutation(a: [Int], b: [Int]) {
  require a.all_distinct(node => node),
    b.all_distinct(node => node),
    every node in a { b.has(node) },
    every node in b { a.has(node) }

  claim is_permutation(a, b)

  prove every node in a + b { a.count_of(node) == b.count_of(node) } by {
    is_there_once(a, node)
    is_there_once(b, node)
  }
}

proof fn is_there_once(nodes: [Int], node: Int) {
  require nodes.all_distinct(one => one)

  claim nodes.count_of(node) == Int(nodes.has(node))

  if not nodes.is_empty() { is_there_once(nodes[..nodes.size - 1], node) }
}

proof fn ones_are_harmonic(entries: [Entry]) {
  require every entry in entries { entry.weight == 1.0 }

  claim identical(total_closeness(entries), harmonic_sum(entries.map(entry => entry.distance)))

  if not entries.is_empty() {
    ones_are_harmonic(entries[..entries.size - 1])
    prove entries.map(entry => entry.distance)[..entries.size - 1]
      == entries[..entries.size - 1].map(entry => entry.distance)
    prove identical(F64(entries[entries.size - 1].weight), 1.0)
  }
}

proof fn ones_count_the_nodes(entries: [Entry], radius: Int, nodes: [Int]) {
  require entries.sorted((a, b) => a.distance < b.distance), are_just(entries, radius, nodes)

  spec within = entries[..end_of_radius(entries, radius)]

  claim within.size == nodes.size and total_weight(within) == F64(nodes.size)

  pigeonhole(within, entry => Int(entry.node), nodes)
  pigeonhole(nodes, node => node, within.map(entry => Int(entry.node)))
  pigeonhole_in_range(within, entry => Int(entry.node), 0, 1 << 32)
  ones_add_up(within)
}

proof fn ones_add_up(entries: [Entry]) {
  require entries.size <= 1 << 32, every entry in entries { entry.weight == 1.0 }

  claim total_weight(entries) == F64(entries.size)

  if not entries.is_empty() {
    ones_add_up(entries[..entries.size - 1])
    adding_one_is_exact(u32(entries.size - 1))
  }
}

proof fn adding_one_is_exact(count: u32) { claim F64(count) + 1.0 == F64(Int(count) + 1) }
