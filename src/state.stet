// The name of one of a Pipeline's saved states. Beside the state's number, it holds all that a
// replay has to know of that state, so following an edge never has to look one up.
//
// From the bottom, its word has 2 bits for the phase, 2 for the threads that have finished, 8 for
// the asker's least nearness and 20 for the number.
import ./thread { Thread }

const finished_shift = 2
const nearness_shift = 4
const number_shift = 12

const phase_mask: u32 = 0b11
const finished_mask: u32 = 0b11 << finished_shift

// A thread asks for a token in the middle of its fetch. One that's repeating a token needn't ask.
pub type Phase = cycle_ended | urgent_asks | background_asks | repeater_fetches

pub inline fn Phase.asking(thread: Thread) -> Phase {
  Phase.all[Int(Phase.urgent_asks) + Int(thread)]
}

inline fn finished_bit(thread: Thread) -> u32 { 1 << (finished_shift + Int(thread)) }

// A set of threads. Its bits are where a State has those that have finished.
pub type Threads { bits: u32 }
  claim @bits & ~finished_mask == 0

pub inline fn Threads.new(has: [Bool; 2]) -> Threads {
  Threads {
    bits: u32(Int(has[0]) * finished_bit(:urgent) + Int(has[1]) * finished_bit(:background)),
  }
}

// What a State holds beside its number. The least nearness is 0 unless a thread is asking.
pub data Summary { finished: Threads, phase: Phase = :cycle_ended, least_nearness: u8 = 0 }

pub type State { pub readonly bits: u32 }

// No saved state has the number 0.
pub const no_state = State { bits: 0 }

pub inline fn State.new(number: u32, summary: Summary) -> State {
  require number < 1 << (32 - number_shift)
  claim result.number() == number and result.summary() == summary

  Summary { finished, phase, least_nearness } = summary
  below = (u32(least_nearness) << nearness_shift) | finished.bits | u32(Int(phase))
  State { bits: (number << number_shift) | below }
}

pub inline fn State.number(self) -> u32 { @bits >> number_shift }
pub inline fn State.least_nearness(self) -> u8 { u8.wrap(@bits >> nearness_shift) }
pub inline fn State.finished(self) -> Threads { Threads { bits: @bits & finished_mask } }
pub inline fn State.phase(self) -> Phase { Phase.all[@bits & phase_mask] }

pub spec fn State.summary(self) -> Summary {
  Summary { finished: @finished(), phase: @phase(), least_nearness: @least_nearness() }
}

pub inline fn State.has_finished(self, thread: Thread) -> Bool { @bits & finished_bit(thread) != 0 }

pub inline fn State.has_finished_any(self, threads: Threads) -> Bool { @bits & threads.bits != 0 }

// This asks both questions in one comparison, for the sake of a replay's hot loop.
pub inline fn State.is_in(self, phase: Phase, unless_finished: Threads) -> Bool {
  claim result == (@phase() == phase and not @has_finished_any(unless_finished))

  @bits & (phase_mask | unless_finished.bits) == u32(Int(phase))
}
