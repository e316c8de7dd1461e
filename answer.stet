// A number, and whether it's exact. A zero can be an estimate too, when a sketch happens to
// remember no node that passes a test.
pub type Answer<T: Plain> = exact(T) | estimate(T)

// The number, whether or not it's exact.
pub fn Answer.value(self) -> T {
  match self {
    :exact(value) | :estimate(value) => value
  }
}

internal fn marked<T: Plain>(value: T, is_exact: Bool) -> Answer<T> {
  if is_exact { :exact(value) } else { :estimate(value) }
}

internal fn is_exact_within(estimated_from: Int?, radius: Int) -> Bool {
  if estimated_from is some(limit) { radius < limit } else { true }
}
