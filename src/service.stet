// The Core as it serves requests, a cycle at a time. Each request is one run of the urgent job, and
// the background job starts again whenever it halts.
import ./arrivals { Arrivals }
import ./core { Core }
import ./process { Process, is_answer }

// A request that was served.
pub data Reply { latency: Int, answer: u32 }

pub type Service {
  pub readonly core: Core,
  pub readonly arrivals: Arrivals,
  pub readonly replies: List<Reply> = [],  // in the order of the arrivals
}
  // Request n is the urgent program's nth run, and has a reply as soon as it has been served.
  claim @replies.size <= @arrivals.cycles.size
  claim (@core.status(:urgent) is :halted(_)) == (@replies.size == @arrivals.cycles.size)
  claim @handler().run() == min(@replies.size, @arrivals.cycles.size - 1)
  claim every n, reply in @replies { is_answer(@handler().program, n, reply.answer) }

  // The next request is held until it arrives.
  claim if @arrivals.cycles.get(@replies.size) is some(arrival) and @core.cycles() < arrival {
    @core.is_held(:urgent, until: arrival)
  }

  // No request finished before it arrived, or as soon as the one ahead.
  claim every n, reply in @replies { reply.latency >= 1 and @finish(n) <= @core.cycles() }
  claim every n in 1..@replies.size { @finish(n - 1) < @finish(n) }

pub spec fn Service.handler(self) -> Process { @core.jobs[0].process }

spec fn Service.finish(self, n: Int) -> Int {
  require 0 <= n < @replies.size <= @arrivals.cycles.size

  @arrivals.cycles[n] + @replies[n].latency - 1
}

pub fn Service.new(take core: Core, arrivals: Arrivals) -> Service {
  proved require core.is_new()
  claim result.arrivals == arrivals and result.replies == []
  claim result.handler().program == (old core).jobs[0].process.program

  core.hold(:urgent, until: arrivals.cycles[0])
  Service { core, arrivals }
}

// Whether the last request, or one that faulted, has finished. After any other, the urgent job is
// restarted at once, and held until the next one arrives.
pub fn Service.has_ended(self) -> Bool { @core.has_finished(:urgent) }

// Runs one cycle.
pub fn Service.tick(edit self) {
  proved require not @has_ended()
  claim @arrivals == old @arrivals and @handler().program == (old self).handler().program
  claim @core.cycles() == (old @core).cycles() + 1

  // Nothing of a request is executed before it arrives.
  spec served = (old @replies).size
  spec arrival = (old @arrivals).cycles[served]
  claim if @core.cycles() < arrival { @handler() == (old self).handler() }

  // A request is counted once, in the cycle in which its last instruction leaves the queue. Its
  // latency is every cycle since it arrived, and the next request hasn't started.
  claim @replies == old @replies
    or (@replies.size == served + 1
      and @replies[..served] == old @replies
      and @replies[served].latency == @core.cycles() - arrival + 1
      and @core.queue.backlogs[0] == 0
      and (@has_ended() or @core.is_at_start(:urgent)))

  _ = @core.tick()
  @core.restart_if_halted(:background)
  :halted(answer) = @core.status(:urgent) else return

  proof process.halts_with_its_answer(@core.jobs[0].process, answer)
  @replies.push(Reply { latency: @core.cycles() - @arrivals.cycles[@replies.size] + 1, answer })
  if @arrivals.cycles.get(@replies.size) is some(next) {
    @core.restart_if_halted(:urgent)
    @core.hold(:urgent, until: next)
  }
}
