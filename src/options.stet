// The command line.
import cli
import ./arbiter { Policy }
import ./calendar { Width }
import ./core { Config }
import ./experiment { Cycles }
import ./scoreboard { MissPenalty }
import ./search { Search }
import ./sweep { Warmup }
import ./thread { Thread }
import ./waiting_queue { Entries, Limits, max_entries }

// Runs two programs on one emulated core, and measures how much each slows the other.
pub type Command =
  | run(Jobs, Sharing, Hardware, Budget)  // report on one way to share the core
  | compare(Jobs, Hardware, Budget)  // chart each policy against a range of reservations
  | serve(Jobs, Requests, Search, Objective, Hardware, Budget)  // serve requests under each setting
  | timeline(Jobs, Sharing, Hardware, Window)  // draw the slots and the queue, cycle by cycle
  | assemble(Assembly)  // save assembly as a byte program

pub data Jobs {
  urgent: cli.File,      // a byte program, or its assembly
  background: cli.File,  // another
}

pub data Sharing {
  policy: Policy = :turns,          // how to choose the thread that fetches
  reserve_urgent: Entries = 0,      // queue entries that only the urgent job may use
  reserve_background: Entries = 0,  // queue entries that only the background job may use
}

pub data Requests {
  arrivals: cli.File,  // the cycle in which each request arrives, one on each line
  warmup: Warmup = 0,  // leave this many cycles out of the latencies and the slowdown
}

pub data Objective {
  target: Cycles?,  // name the best setting whose p99 latency is at most this many cycles
}

pub type QueueSize = Int where 1 <= it <= max_entries

pub data Hardware {
  queue: QueueSize = 32,            // entries in the shared queue
  fetch_width: Width = 4,           // instructions that one thread can fetch in a cycle
  issue_width: Width = 4,           // shared issue slots in a cycle
  miss_penalty: MissPenalty = 200,  // cycles that a cache miss adds
}

pub data Budget {
  cycles: Cycles = 100_000_000,  // cut off a job that's still running after this many cycles
}

pub data Window {
  from: Cycles = 1,    // the first cycle to draw
  count: Cycles = 40,  // how many cycles to draw
}

pub data Assembly {
  source: cli.File,  // the assembly text
  out: cli.File,     // where to save the bytes
}

pub Command is cli.Cli
pub Jobs is cli.Cli { urgent as "URGENT", background as "BACKGROUND" }
pub Sharing is cli.Cli { policy as "--policy" }
pub Requests is cli.Cli { arrivals as "ARRIVALS" }
pub Objective is cli.Cli
pub Hardware is cli.Cli
pub Budget is cli.Cli
pub Window is cli.Cli
pub Assembly is cli.Cli { source as "SOURCE", out as "-o --out" }

// Returns none if the queue is too small for the reservations.
pub fn Hardware.config(self, sharing: Sharing) -> Config? {
  claim (result is not none)
    == waiting_queue.can_reserve(@queue, sharing.reserve_urgent, sharing.reserve_background)
  claim if result is some(config) {
    config.policy == sharing.policy
      and config.limits.reserved[Int(Thread.urgent)] == sharing.reserve_urgent
      and config.limits.reserved[Int(Thread.background)] == sharing.reserve_background
      and config.limits.size == @queue
      and (config.fetch_width, config.issue_width) == (@fetch_width, @issue_width)
      and config.miss_penalty == @miss_penalty
  }

  Sharing { policy, reserve_urgent, reserve_background } = sharing
  if not waiting_queue.can_reserve(@queue, reserve_urgent, reserve_background) { return none }

  Config {
    policy,
    limits: Limits { size: @queue, reserved: [reserve_urgent, reserve_background] },
    fetch_width: @fetch_width,
    issue_width: @issue_width,
    miss_penalty: @miss_penalty,
  }
}
