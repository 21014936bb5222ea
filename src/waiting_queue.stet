// Who may take an entry of the shared queue, where instructions wait between fetch and issue.
import ./thread { Thread }

pub const max_entries = 256

pub type Entries = Int where 0 <= it <= max_entries

pub data Limits { size: Entries, reserved: [Entries; 2] = [0, 0] }
  where can_reserve(size, reserved[0], reserved[1])

// The reservations have to fit, and a thread that was left no entry could never run.
pub fn can_reserve(size: Entries, urgent: Entries, background: Entries) -> Bool {
  urgent + background <= size and urgent < size and background < size
}

pub type Queue { pub readonly limits: Limits, pub readonly backlogs: [Entries; 2] = [0, 0] }
  // A thread never holds entries that are reserved for the other.
  claim @backlogs[0] <= @limits.size - @limits.reserved[1]
  claim @backlogs[1] <= @limits.size - @limits.reserved[0]

  // The queue never overflows.
  claim @backlogs[0] + @backlogs[1] <= @limits.size

pub fn Queue.new(limits: Limits) -> Queue { Queue { limits } }

// Returns how many more entries the thread may take.
pub fn Queue.room(self, thread: Thread) -> Int {
  // Whatever the other thread has done, this one can fill its own reservation.
  claim @backlogs[Int(thread)] + result >= @limits.reserved[Int(thread)]

  other = Int(thread.other())
  @limits.size - @backlogs[Int(thread)] - max(@backlogs[other], @limits.reserved[other])
}

pub fn Queue.enter(edit self, thread: Thread, count: Entries) {
  proved require count <= @room(thread)

  @backlogs[Int(thread)] += count
}

pub fn Queue.leave(edit self, thread: Thread, count: Entries) {
  require count <= @backlogs[Int(thread)]

  @backlogs[Int(thread)] -= count
}
