// What follows from one product, `capacity * length`. Each window holds a step, and a step is in at
// most `length` windows, so the product bounds their number. It has to fit in an Int, and so does
// the total weight of that many windows.

part of episodes

// The capacity is less than 1, or is so large that the number of windows might not fit in an Int.
pub data BadCapacity { capacity: Int, length: Int }

pub BadCapacity is Shown {
  fn text(self) -> Text {
    "capacity times window length must be from 1 to 2^63 - 1, but is {@capacity} times {@length}"
  }
}

fn check_capacity(capacity: Int, shape: Shape) fails BadCapacity {
  if capacity < 1 or capacity.checked_mul(shape.length) is none {
    fail BadCapacity { capacity, length: shape.length }
  }
}

// What a ring knows, once its capacity and shape have passed `check_capacity`.
spec fn can_number<Step: Owned>(store: Store<Step>, shape: Shape) -> Bool {
  store.capacity * shape.length <= Int.max_value()
}

// The most that a window may weigh.
fn limit_for(capacity: Int, shape: Shape) -> Int {
  proved require 1 <= capacity * shape.length <= Int.max_value()
  claim result >= 1

  Int.max_value() / (capacity * shape.length)
}
