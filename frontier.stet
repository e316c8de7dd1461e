// What a search has yet to visit, nearest first.

// The target is a cell in a pruned search, and a node in a search for picks.
pub data Visit { distance: Int, target: u32 }

// Visits that arrive in order of distance wait in a plain queue, and only the rest pay for a heap.
// If all edges are equally long, every visit arrives in order, and the search is breadth first.
pub type Frontier { in_order: Deque<Visit>, others: Heap<Visit> }
  claim @in_order.items().sorted(is_nearer) and is_heap(@others.items(), is_nearer)

pub fn Frontier.new() -> Frontier {
  claim result.is_empty()

  Frontier { in_order: Deque(), others: Heap() }
}

pub inline fn Frontier.push(edit self, visit: Visit) {
  claim every other: Visit {
    @copies(other) == (old self).copies(other) + Int(other == visit)
  }

  if @in_order.last() is some(last) and is_nearer(visit, last) {
    @others.push(visit, is_nearer)
  } else {
    @in_order.push_back(visit)
  }
}

pub inline fn Frontier.pop(edit self) -> Visit? {
  claim every other: Visit {
    @copies(other) == (old self).copies(other) - Int(result == other)
  }

  claim if result is some(visit) {
    every other: Visit {
      if @copies(other) > 0 { visit.distance <= other.distance }
    }
  } else {
    @is_empty()
  }

  queued = @in_order.first() else return @others.pop(is_nearer)
  if @others.peek() is some(other) and is_nearer(other, queued) { return @others.pop(is_nearer) }
  @in_order.pop_front()
}

fn is_nearer(a: Visit, b: Visit) -> Bool { a.distance < b.distance }

// How many times a visit is waiting.
pub spec fn Frontier.copies(self, visit: Visit) -> Int {
  opaque

  claim result >= 0

  @in_order.items().count_of(visit) + @others.items().count_of(visit)
}

pub spec fn Frontier.is_empty(self) -> Bool {
  every visit: Visit { @copies(visit) == 0 }
}
