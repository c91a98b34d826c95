// A one-to-one mapping of all of a type's values, which is built up a value at a time.
//
// It only ever changes by a swap. A plain table wouldn't do: with just "t3 becomes t2", an old t2
// would stay as it is and merge with t3.

// A value that the maps don't have stays as it is. A settled value is one whose new value has been
// decided. The others may still be moved out of the way.
pub type Permutation<T: Key + Copy + Owned> {
  forward: Map<T, T>,
  backward: Map<T, T>,
  settled: Set<T>,
}
  claim every value: T { look_up(@backward, look_up(@forward, value)) == value }
  claim every value: T { look_up(@forward, look_up(@backward, value)) == value }

fn look_up<T: Key + Copy + Owned>(values: Map<T, T>, value: T) -> read T {
  if values.get(value) is some(found) { found } else { value }
}

pub fn Permutation.new() -> Permutation<T> {
  claim every value: T {
    result.new_value(value) == value and not result.is_settled(value)
  }

  Permutation { forward: Map(), backward: Map(), settled: Set() }
}

pub fn Permutation.new_value(self, value: T) -> read T { look_up(@forward, value) }

pub fn Permutation.old_value(self, value: T) -> read T { look_up(@backward, value) }

// The same as `new_value`, for a result that has to outlive `value`. None means that it stays.
pub fn Permutation.moved_to(self, value: T) -> read T? {
  from self

  @forward.get(value)
}

pub fn Permutation.is_settled(self, value: T) -> Bool { @settled.has(value) }

// Decides that `from` becomes `to`, unless an earlier decision has used either of them.
pub fn Permutation.settle(edit self, from: T, to: T) {
  spec is_free =
    not (old self).is_settled(from) and not (old self).is_settled((old self).old_value(to))

  claim if not is_free { identical(self, old self) }
  claim if is_free {
    every value: T {
      @is_settled(value) == ((old self).is_settled(value) or value == from)
    }
  }

  claim if is_free {
    every value: T {
      @new_value(value)
        == if value == from {
          to
        } else if (old self).new_value(value) == to {
          (old self).new_value(from)
        } else {
          (old self).new_value(value)
        }
    }
  }

  if @is_settled(from) or @is_settled(@old_value(to)) { return }

  @settled.add(from)
  if @new_value(from) == to { return }

  (displaced, vacated) = (copy @old_value(to), copy @new_value(from))
  @forward[displaced] = vacated
  @backward[vacated] = displaced
  @forward[from] = to
  @backward[to] = from
}
