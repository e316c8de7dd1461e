// A counting sort, in two steps: find where each bucket starts, and then deal the items out. The
// items come in parts, which are taken one after another, so that nobody has to join them first.

part proofs/buckets

// Bucket i will be `result[i]..result[i + 1]`. Each key has to be under `count`.
internal inline fn starts_of<T: Plain>(
  parts: [[T]],
  count: Size,
  key: pure fn(T) -> Int,
) -> List<Int> {
  proved require every items in parts {
    every item in items { key(item) >= 0 }
  }

  claim result.size == count + 1 and are_starts(result, joined(parts), key)

  var starts = List.filled(count + 1, 0)
  for number, items in parts {
    for at, item in items {
      invariant are_sizes(starts, joined(parts[..number]) + items[..at], key)

      starts[key(item) + 1] += 1
    }
  }

  spec all = joined(parts)
  for done in 0..count {
    invariant starts[0] == 0 and are_rising(starts[..done + 1])
    invariant every i in 0..count {
      starts[i + 1] == bucket(all, key, i).size + if i < done { starts[i] } else { 0 }
    }

    starts[done + 1] += starts[done]
  }

  starts
}

// Writes each item's value in its bucket, and keeps the order of those that share one.
internal inline fn deal<T: Plain, U: Plain>(
  parts: [[T]],
  starts: [Int],
  key: pure fn(T) -> Int,
  value: pure fn(T) -> U,
  edit out: [U],
) {
  proved require are_starts(starts, joined(parts), key) and starts[starts.size - 1] == out.size

  claim every i in 0..starts.size - 1 {
    identical(out[starts[i]..starts[i + 1]], bucket(joined(parts), key, i).map(value))
  }

  var next = copy starts[..starts.size - 1]
  for number, items in parts {
    for at, item in items {
      invariant is_dealt(out, starts, next, joined(parts[..number]) + items[..at], key, value)

      proof one_more(joined(parts[..number]), items, at, key)
      proof has_room(parts, number, at, key)
      edit place = next[key(item)]
      out[place] = value(item)
      place += 1
    }
  }
}

// The claims above are written in terms of these definitions.

pub spec fn joined<T: Exact>(parts: [[T]]) -> List<T> {
  last = parts.last() else return []
  joined(parts[..parts.size - 1]) + last
}

pub spec fn bucket<T: Exact>(items: [T], key: fn(T) -> Int, number: Int) -> List<T> {
  items.filter(item => key(item) == number)
}

pub spec fn are_rising(starts: [Int]) -> Bool { starts.sorted((a, b) => a < b) }

pub spec fn are_starts<T: Exact>(starts: [Int], items: [T], key: fn(T) -> Int) -> Bool {
  starts.size >= 1
    and starts[0] == 0
    and are_rising(starts)
    and every i in 0..starts.size - 1 { starts[i + 1] == starts[i] + bucket(items, key, i).size }
}
