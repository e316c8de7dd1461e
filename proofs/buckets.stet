part of buckets

// Each bucket's size is in the place after its own.
spec fn are_sizes<T: Exact>(sizes: [Int], items: [T], key: fn(T) -> Int) -> Bool {
  sizes.size >= 1
    and sizes[0] == 0
    and every i in 0..sizes.size - 1 { sizes[i + 1] == bucket(items, key, i).size }
}

spec fn is_dealt<T: Exact, U: Exact>(
  out: [U],
  starts: [Int],
  next: [Int],
  done: [T],
  key: fn(T) -> Int,
  value: fn(T) -> U,
) -> Bool {
  next.size == starts.size - 1 and every i in 0..starts.size - 1 {
    next[i] == starts[i] + bucket(done, key, i).size
      and 0 <= starts[i]
      and next[i] <= starts[i + 1] <= out.size
      and every at in starts[i]..next[i] {
        identical(out[at], value(bucket(done, key, i)[at - starts[i]]))
      }
  }
}

proof fn one_more<T: Exact>(before: [T], items: [T], at: Int, key: fn(T) -> Int) {
  require 0 <= at < items.size

  claim every i: Int {
    identical(
      bucket(before + items[..at + 1], key, i),
      if key(items[at]) == i {
        bucket(before + items[..at], key, i) + [items[at]]
      } else {
        bucket(before + items[..at], key, i)
      },
    )
  }
}

pub proof fn buckets_join<T: Exact>(some_items: [T], more: [T], key: fn(T) -> Int, number: Int) {
  claim identical(
    bucket(some_items + more, key, number),
    bucket(some_items, key, number) + bucket(more, key, number),
  )
}

proof fn has_room<T: Exact>(parts: [[T]], number: Int, at: Int, key: fn(T) -> Int) {
  require 0 <= number < parts.size, 0 <= at < parts[number].size

  spec own = key(parts[number][at])

  claim bucket(joined(parts[..number]) + parts[number][..at], key, own).size
    < bucket(joined(parts), key, own).size

  if number + 1 < parts.size {
    has_room(parts[..parts.size - 1], number, at, key)
    buckets_join(joined(parts[..parts.size - 1]), parts[parts.size - 1], key, own)
  } else {
    done = joined(parts[..number]) + parts[number][..at]
    prove identical(joined(parts), done + parts[number][at..])
  }
}

pub proof fn is_in_a_part<T: Exact>(parts: [[T]], item: T) {
  claim (any one in joined(parts) { identical(one, item) }) == any items in parts {
    any one in items { identical(one, item) }
  }

  if not parts.is_empty() { is_in_a_part(parts[..parts.size - 1], item) }
}

// The bucket that has a position.
pub spec fn bucket_at(starts: [Int], at: Int) -> Int {
  claim if starts.size >= 1 and starts[0] <= at < starts[starts.size - 1] {
    0 <= result < starts.size - 1 and starts[result] <= at < starts[result + 1]
  }

  if starts.size <= 2 or starts[starts.size - 2] <= at { return starts.size - 2 }
  bucket_at(starts[..starts.size - 1], at)
}

pub proof fn empty_parts_join<T: Exact>(parts: [[T]]) {
  require every items in parts { items.is_empty() }

  claim joined(parts).is_empty()

  if not parts.is_empty() { empty_parts_join(parts[..parts.size - 1]) }
}
