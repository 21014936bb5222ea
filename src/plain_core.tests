// A slow and obvious core, to test the real one against. It keeps the queue as a list, and searches
// it in every cycle. It uses the real core's types for its input and output, but none of its code.
import ./bytecode { Instruction }
import ./core { Activity, Config, Counters }
import ./machine { Status }

// `inputs` are the positions in `history` of the instructions that this one waits for.
data Entry { thread: Int, inputs: List<Int>, latency: Int, issued_in: Int? = none }

pub data PlainThread {
  program: List<Instruction>,
  next: Int = 0,
  registers: [Int; 16] = [0; 16],
  memory: Map<Int, Int> = Map(),
  status: Status = :running,
  cached_lines: Map<Int, Int> = Map(),
  last_writers: Map<Text, Int> = Map(),  // by names such as "r1" and "slot 5"
  mispredicted: Int? = none,
  counters: Counters = Counters {},
}

pub data PlainCore {
  config: Config,
  threads: List<PlainThread>,
  cycle: Int = 0,
  history: List<Entry> = [],
  queue: List<Int> = [],
  last_fetcher: Int = 1,
  ties: Int = 0,
}

pub fn PlainCore.tick(edit self) -> Activity {
  @cycle += 1
  var activity = Activity { issued: [0, 0], fetched: [0, 0] }
  ready = @queue.filter(id => {
    @history[id].inputs.all(input => @was_issued(input, cycles_ago: @history[input].latency))
  })

  for id in ready.first_items(@config.issue_width) {
    @history[id].issued_in = @cycle
    @queue.retain(other => other != id)
    activity.issued[@history[id].thread] += 1
  }

  eligible = [0, 1].filter(t => @wants_fetch(t) and @has_room(t))
  shut_out = [0, 1].filter(t => @wants_fetch(t) and not @has_room(t))
  if not eligible.is_empty() {
    t = @choose(eligible)
    @last_fetcher = t
    while activity.fetched[t] < @config.fetch_width and @wants_fetch(t) and @has_room(t) {
      activity.fetched[t] += 1
      if @fetch_one(t) { break }
    }
  }

  for t in 0..2 {
    backlog = @backlog(t)
    edit counters = @threads[t].counters
    counters.issued += activity.issued[t]
    counters.entries_held += backlog
    if shut_out.has(t) { counters.shut_out += 1 }
    if eligible.has(t) and activity.fetched[t] == 0 { counters.passed_over += 1 }
  }

  activity
}

fn PlainCore.was_issued(self, id: Int, cycles_ago: Int) -> Bool {
  @history[id].issued_in is some(cycle) and cycle + cycles_ago <= @cycle
}

pub fn PlainCore.backlog(self, t: Int) -> Int { @queue.count(id => @history[id].thread == t) }

fn PlainCore.wants_fetch(self, t: Int) -> Bool {
  if @threads[t].mispredicted is some(id) and not @was_issued(id, cycles_ago: 4) { return false }
  @threads[t].status is :running
}

// A thread uses its reserved entries first, and then those that are reserved for nobody.
fn PlainCore.has_room(self, t: Int) -> Bool {
  reserved = @config.limits.reserved
  unreserved_in_use = [0, 1].sum(user => max(@backlog(user) - reserved[user], 0))
  @backlog(t) < reserved[t] or unreserved_in_use < @config.limits.size - reserved[0] - reserved[1]
}

fn PlainCore.choose(edit self, eligible: [Int]) -> Int {
  if eligible is [only] { return only }
  match @config.policy {
    :turns => 1 - @last_fetcher
    :priority => 0
    :fewest_waiting if @backlog(0) == @backlog(1) => {
      @ties += 1
      (@ties - 1) % 2
    }
    :fewest_waiting => if @backlog(0) < @backlog(1) { 0 } else { 1 }
  }
}

// Returns true if the instruction jumped.
fn PlainCore.fetch_one(edit self, t: Int) -> Bool {
  edit thread = @threads[t]
  (id, index) = (@history.size, thread.next)
  instruction = thread.program.get(index) else Instruction { opcode: :halt }
  opcode = instruction.opcode
  address = (thread.registers[instruction.a] + instruction.number) % (1 << 32)
  jumped = thread.execute(instruction, address)
  if index >= thread.program.size { thread.status = :faulted(u32(index), :no_instruction) }

  var reads: List<Text> = ["r{instruction.a}", "r{instruction.b}"], writes = List<Text>()
  var latency = match opcode {
    :divide => 20
    :multiply | :load => 3
    else => 1
  }

  if instruction.d != 0 { writes.push("r{instruction.d}") }
  if opcode is :load | :store and address < 65536 {
    line = address / 8
    is_miss = thread.cached_lines.get(line % 128) != line
    thread.cached_lines[line % 128] = line
    reads.push("slot {line % 128}")
    if is_miss or opcode is :store { writes.push("slot {line % 128}") }
    if is_miss { latency += @config.miss_penalty }
  }

  if opcode is :branch_if_equal | :branch_if_unequal | :branch_if_less {
    leads_forward = instruction.number > index
    if jumped == leads_forward { thread.mispredicted = id }
  }

  inputs = thread.last_writers.filter((name, _) => reads.has(name)).map((_, writer) => writer)
  for name in writes { thread.last_writers[name] = id }
  @history.push(Entry { thread: t, inputs, latency })
  @queue.push(id)
  jumped
}

fn PlainThread.execute(edit self, instruction: Instruction, address: Int) -> Bool {
  (a, b) = (@registers[instruction.a], @registers[instruction.b])
  operand = (b + instruction.number) % (1 << 32)
  var value = 0, jumps = false
  match instruction.opcode {
    :halt => @status = :halted(u32(a))
    :divide if operand == 0 => @status = :faulted(u32(@next), :division_by_zero)
    :load | :store if address >= 65536 => @status = :faulted(u32(@next), :bad_address(u32(address)))
    :set => value = instruction.number
    :add => value = a + operand
    :subtract => value = a - operand
    :multiply => value = a *% operand
    :divide => value = a / operand
    :bit_and => value = a & operand
    :bit_or => value = a | operand
    :bit_xor => value = a ^ operand
    :shift_left => value = a * 2.pow(operand % 32)
    :shift_right => value = a / 2.pow(operand % 32)
    :load => value = @memory.get(address) else 0
    :store => @memory[address] = b
    :branch_if_equal => jumps = a == b
    :branch_if_unequal => jumps = a != b
    :branch_if_less => jumps = a < b
    :jump => jumps = true
  }

  @registers[instruction.d] = value.floor_mod(1 << 32)
  @registers[0] = 0
  @next = if jumps { Int(instruction.number) } else { @next + 1 }
  jumps
}
