// The two hardware threads. An array with an item for each is indexed by `Int(thread)`.
pub type Thread = urgent | background

pub fn Thread.other(self) -> Thread {
  claim result != self

  if self is :urgent { :background } else { :urgent }
}

// Makes an array with an item for each thread.
pub inline fn per_thread<T>(item: fn(Thread) -> T) -> [T; 2] { [item(:urgent), item(:background)] }
