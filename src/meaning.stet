// What a loop's graph means. Only claims use this.
import ./bytecode { Instruction, register_count }
import ./dataflow { Graph, Id, Node, max_nodes }
import ./machine { Machine, memory_words }
import ./process { reaches }

pub type Registers = [u32; register_count]
pub type Memory = [u32; memory_words]

// One pass through a graph: the registers that it starts with, the value of each node, and the
// memory before each node and after the last.
pub spec data Pass {
  registers: Registers,
  values: [u32; max_nodes],
  memories: [Memory; max_nodes + 1],
}

pub spec fn Pass.fits(self, nodes: [Node]) -> Bool {
  nodes.size <= max_nodes and every id, node in nodes { @obeys(id, node) }
}

pub spec fn Pass.obeys(self, id: Int, node: Node) -> Bool {
  require 0 <= id < max_nodes

  memory = @memories[id]
  @memories[id + 1] == @memory_after(node, memory) and @has(u8(id), node, memory)
}

// Only the token depends on a lookup, so this says nothing of its value.
pub spec fn Pass.has(self, id: Id, node: Node, memory: Memory) -> Bool {
  node is :lookup(_, _, _) or @values[id] == @value_of(node, memory)
}

pub spec fn Pass.is_taken(self, opcode: bytecode.Opcode, a: Id, b: Id) -> Bool {
  is_taken(opcode, @values[a], @values[b])
}

pub spec fn Pass.value_of(self, node: Node, memory: Memory) -> u32 {
  match node {
    :constant(number) => number
    :start(register) => @registers[register]
    :binary(operator, a, b) => operator.apply(@values[a], @values[b])
    :select(mask, a, b) => if @values[mask] != 0 { @values[a] } else { @values[b] }
    :load(address) => memory.get(@values[address]) else 0
    :store(_, _) | :lookup(_, _, _) => 0
  }
}

pub spec fn Pass.memory_after(self, node: Node, memory: Memory) -> Memory {
  :store(address, value) = node else return memory
  stored(memory, @values[address], @values[value])
}

pub spec fn stored(memory: Memory, address: u32, value: u32) -> Memory {
  var after = memory
  if address < memory_words { after[address] = value }
  after
}

pub spec fn written(registers: Registers, d: bytecode.Register, value: u32) -> Registers {
  var after = registers
  if d != 0 { after[d] = value }
  after
}

pub spec fn Pass.last_memory(self, nodes: [Node]) -> Memory {
  @memories[min(nodes.size, max_nodes)]
}

// The registers, if each has the value of a node.
pub spec fn Pass.gather(self, ids: [Id]) -> Registers {
  opaque

  require ids.size >= register_count
  claim every register in 0..register_count { result[register] == @values[ids[register]] }

  var registers = @registers
  for register in 0..register_count { registers[register] = @values[ids[register]] }
  registers
}

// Whether the proved Machine gets to this instruction, with these registers and this memory.
pub spec fn is_at(program: [Instruction], registers: Registers, memory: Memory, at: Int) -> Bool {
  opaque
  0 <= at < 1 << 32 and reaches(program, Machine.of(registers, Box.of(memory), u32(at), :running))
}

// Whether each pass that doesn't leave does what the Machine does, from the head back to it.
pub spec fn is_loop_of(graph: Graph, program: [Instruction], head: Int) -> Bool {
  every pass: Pass {
    stays = pass.fits(graph.nodes) and pass.values[graph.leaves] == 0
    if stays and is_at(program, pass.registers, pass.memories[0], head) {
      is_at(program, pass.gather(graph.ends), pass.last_memory(graph.nodes), head)
    }
  }
}

// What the Machine does next, in a graph's terms.
pub spec fn goes_on(program: [Instruction], registers: Registers, memory: Memory, at: Int) -> Bool {
  require 0 <= at < program.size

  Instruction { opcode, d, a, b, number } = program[at]
  (left, right) = (registers[a], registers[b])
  address = left +% number
  match opcode {
    :jump => is_at(program, registers, memory, number)
    :set => is_at(program, written(registers, d, number), memory, at + 1)
    :load => address >= memory_words
      or is_at(program, written(registers, d, memory[address]), memory, at + 1)
    :store =>
      address >= memory_words or is_at(program, registers, stored(memory, address, right), at + 1)
    :branch_if_equal | :branch_if_unequal | :branch_if_less => is_at(
      program,
      registers,
      memory,
      if is_taken(opcode, left, right) { Int(number) } else { at + 1 },
    )
    else => if dataflow.operator_of(opcode) is some(operator) {
      is_at(program, written(registers, d, operator.apply(left, right +% number)), memory, at + 1)
    } else {
      true
    }
  }
}

pub proof fn machine_goes_on(
  program: [Instruction],
  registers: Registers,
  memory: Memory,
  at: Int,
) {
  require is_at(program, registers, memory, at), 0 <= at < program.size < 1 << 32
  claim goes_on(program, registers, memory, at)

  process.reaches_next(program, Machine.of(registers, Box.of(memory), u32(at), :running))
}

pub proof fn r0_is_zero(program: [Instruction], registers: Registers, memory: Memory, at: Int) {
  about is_at(program, registers, memory, at)

  require is_at(program, registers, memory, at)

  claim registers[0] == 0
}

pub spec fn is_taken(opcode: bytecode.Opcode, left: u32, right: u32) -> Bool {
  match opcode {
    :branch_if_less => left < right
    :branch_if_unequal => left != right
    else => left == right
  }
}

// Passes that follow each other, whether or not they stay in the loop.
pub spec fn is_run(graph: Graph, run: [Pass]) -> Bool {
  (every pass in run { pass.fits(graph.nodes) }) and every n in 1..run.size {
    run[n].registers == run[n - 1].gather(graph.ends)
      and run[n].memories[0] == run[n - 1].last_memory(graph.nodes)
  }
}

pub spec fn is_in_order(nodes: [Node]) -> Bool {
  nodes.size <= max_nodes and every id, node in nodes { node.follows_its_inputs(id) }
}

pub spec fn run_from(graph: Graph, registers: Registers, memory: Memory, count: Int) -> [Pass] {
  opaque

  require is_in_order(graph.nodes), count >= 1
  claim result.size == count and is_run(graph, result)
  claim result[0].registers == registers and result[0].memories[0] == memory

  if count == 1 {
    return [pass_from(graph.nodes, registers, memory, graph.nodes.size)]
  }

  earlier = run_from(graph, registers, memory, count - 1)
  last = earlier[count - 2]
  earlier + [
    pass_from(
      graph.nodes,
      last.gather(graph.ends),
      last.last_memory(graph.nodes),
      graph.nodes.size,
    ),
  ]
}

// Evaluates the first `count` nodes.
spec fn pass_from(nodes: [Node], registers: Registers, memory: Memory, count: Int) -> Pass {
  opaque

  require is_in_order(nodes), 0 <= count <= nodes.size
  claim result.registers == registers and result.memories[0] == memory
  claim every id in 0..count { result.obeys(id, nodes[id]) }

  if count == 0 {
    return Pass { registers, values: [0; max_nodes], memories: [memory; max_nodes + 1] }
  }

  id = count - 1
  before = pass_from(nodes, registers, memory, id)
  var pass = before
  pass.values[id] = before.value_of(nodes[id], before.memories[id])
  pass.memories[count] = before.memory_after(nodes[id], before.memories[id])
  pass
}

pub proof fn only_stores_change_memory(nodes: [Node], pass: Pass, from: Int, to: Int) {
  require pass.fits(nodes), 0 <= from <= to <= nodes.size
  require every id in from..to { nodes[id] is not :store(_, _) }
  claim pass.memories[to] == pass.memories[from]

  if from < to { only_stores_change_memory(nodes, pass, from, to - 1) }
}

// If no pass before the nth leaves, the Machine gets to where that one starts.
pub proof fn machine_follows_run(
  graph: Graph,
  program: [Instruction],
  head: Int,
  run: [Pass],
  n: Int,
) {
  require is_loop_of(graph, program, head), is_run(graph, run), 0 <= n < run.size
  require every earlier in 0..n { run[earlier].values[graph.leaves] == 0 }
  require is_at(program, run[0].registers, run[0].memories[0], head)
  claim is_at(program, run[n].registers, run[n].memories[0], head)

  if n > 0 { machine_follows_run(graph, program, head, run, n - 1) }
}
