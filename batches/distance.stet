// The types that the searches keep a distance in. Most graphs only need a u32, which takes half the
// memory and fits twice as many to a vector.

pub trait Distance: Plain + Ordered + Addable {
  // Stands for no path, and is farther than any shortest one.
  const endless: Self
  from_int(distance: Int) -> Self
  as_int(self) -> Int

  // The length of one path and then another, which is endless if either is.
  plus(self, other: Self) -> Self

  // Its value, for claims.
  spec number(self) -> Int
}

u32 is Distance {
  endless = u32.max_value()
  fn from_int(distance: Int) -> u32 { u32(distance) }
  fn as_int(self) -> Int { self }
  fn plus(self, other: u32) -> u32 { @saturating_add(other) }
  spec fn number(self) -> Int { self }
}

u64 is Distance {
  endless = u64(Int.max_value())
  fn from_int(distance: Int) -> u64 { u64(distance) }
  fn as_int(self) -> Int { Int(self) }
  fn plus(self, other: u64) -> u64 { min(@saturating_add(other), u64(Int.max_value())) }
  spec fn number(self) -> Int { self }
}
