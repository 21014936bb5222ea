// The two hardware threads. An array with an item for each is indexed by `Int(thread)`.
pub type Thread = urgent | background

pub fn Thread.other(self) -> Thread {
  claim result != self

  if self is :urgent { :background } else { :urgent }
}
