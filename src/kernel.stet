// Executes many passes of a loop at once. Each node of the loop's graph has a column, with its
// value in each pass, and most columns can be computed whole, with vector instructions.
//
// What ties one pass to the next is the memory and the registers that are carried over. A register
// that's only scaled and offset, or only summed, has a vector form too. The rest are interpreted a
// pass at a time, between the columns that they need and those that need them.
import hint
import ./dataflow { Graph, Id, Node, Operator }
import ./guest { Cache, Guest }
import ./machine { Address, memory_words }
import ./token { Token }

pub const passes = 256

type Column = [u32; passes]

// A register whose value at the start of a pass is the node `start`, and at its end `end`.
data Carry { register: Int, start: Id, end: Id }

// A register that only has `term` added to it in each pass, or xored into it.
data Sum { register: Int, is_xor: Bool, term: Id }

// A step of the part that's interpreted, which sets the column `to`.
data Step { action: Action, to: Id, a: Id, b: Id = 0, c: Id = 0 }

type Action =
  | add
  | subtract
  | multiply
  | bit_and
  | bit_or
  | bit_xor
  | shift_left
  | shift_right
  | equal
  | less
  | select
  | load
  | store
  | carry

data Lookup { to: Id, address: Id, is_store: Bool }

// The fields are in the order in which they're run.
pub type Kernel {
  graph: Graph,
  uniform: List<Id> = [],  // the same in every pass
  inductions: List<Carry> = [],
  early: List<Id> = [],
  carries: List<Carry> = [],
  steps: List<Step> = [],
  lookups: List<Lookup> = [],
  late: List<Id> = [],
  sums: List<Sum> = [],
  results: List<Int> = [],  // the other registers that change
}

// How a node depends on the registers at the start of its pass.
type Shape = uniform | affine(register: Int) | varying

fn shapes_of(graph: Graph) -> List<Shape> {
  var shapes = List<Shape>()
  for id, node in graph.nodes {
    shape: Shape = match node {
      :start(register) => if graph.ends[register] == id { :uniform } else { :affine(register) }
      :load(_, _) | :store(_, _, _) | :lookup(_, _, _) => :varying
      _ if node.inputs().all(input => shapes[input] is :uniform) => :uniform
      :binary(operator, a, b) => combined(operator, shapes[a], shapes[b])
      else => :varying
    }

    shapes.push(shape)
  }

  shapes
}

fn combined(operator: Operator, a: Shape, b: Shape) -> Shape {
  match operator {
    :add | :subtract if a == b => a
    :add | :subtract | :multiply | :shift_left if b is :uniform => a
    :add | :subtract | :multiply if a is :uniform => b
    else => :varying
  }
}

// Marks the nodes that the marked ones are computed from.
fn mark_inputs(graph: Graph, edit marks: [Bool]) {
  for id, node in reverse graph.nodes {
    if marks[id] {
      for input in node.inputs() { marks[input] = true }
    }
  }
}

// Marks the nodes that are computed from the marked ones.
fn mark_users(graph: Graph, edit marks: [Bool]) {
  for id, node in graph.nodes {
    if node.inputs().any(input => marks[input]) { marks[id] = true }
  }
}

// Returns none if which way a pass leaves, or which addresses it uses, would only be known once the
// earlier passes had changed the memory. They couldn't then be undone.
pub fn Kernel.of(take graph: Graph) -> Kernel? {
  var kernel = Kernel { graph }
  nodes = copy kernel.graph.nodes
  shapes = shapes_of(kernel.graph)
  var is_needed = kernel.sort_registers(shapes)

  has_store = nodes.any(node => node is :store(_, _, _))
  var waits = nodes.map(node => has_store and node is :load(_, _) | :store(_, _, _))
  for carry in kernel.carries { waits[carry.start] = true }
  var is_step = copy waits
  for carry in kernel.carries { is_step[carry.end] = true }
  mark_inputs(kernel.graph, edit is_step)
  mark_users(kernel.graph, edit waits)
  for id in 0..nodes.size { is_step[id] = is_step[id] and waits[id] }

  for id, node in nodes {
    if node is :lookup(address, _, is_store) {
      if waits[address] { return none }
      kernel.lookups.push(Lookup { to: u8(id), address, is_store })
      waits[id] = true
    }
  }

  mark_users(kernel.graph, edit waits)
  if waits[kernel.graph.leaves] { return none }

  for id, node in nodes {
    if not is_needed[id] or node is :lookup(_, _, _) { continue }
    if shapes[id] is :uniform {
      kernel.uniform.push(u8(id))
    } else if node is :start(_) {
      continue
    } else if is_step[id] {
      kernel.steps.push(step_for(u8(id), node))
    } else if waits[id] {
      kernel.late.push(u8(id))
    } else {
      kernel.early.push(u8(id))
    }
  }

  for carry in kernel.carries {
    kernel.steps.push(Step { action: :carry, to: carry.start, a: carry.end })
  }

  kernel
}

// Decides how each register gets from pass to pass, and returns which nodes have to be computed.
fn Kernel.sort_registers(edit self, shapes: [Shape]) -> List<Bool> {
  nodes = copy @graph.nodes
  var uses = List.filled(nodes.size, 0)
  for id in nodes.flat_map(node => node.inputs()) + @graph.ends[..] { uses[id] += 1 }

  var is_needed = nodes.map(node => node is :store(_, _, _) | :lookup(_, _, _))
  (is_needed[@graph.leaves], is_needed[@graph.token]) = (true, true)
  for id, node in nodes {
    :start(register) = node else continue
    (start, end) = (u8(id), @graph.ends[register])
    if end == start { continue }
    if uses[start] == 1 and uses[end] == 1 and sum_of(register, start, nodes[end]) is some(sum) {
      @sums.push(sum)
      is_needed[sum.term] = true
      continue
    }

    @results.push(register)
    is_needed[end] = true
    if uses[start] == 0 { continue }
    if shapes[end] is :uniform or shapes[end] == :affine(register) {
      @inductions.push(Carry { register, start, end })
    } else {
      @carries.push(Carry { register, start, end })
    }
  }

  mark_inputs(@graph, edit is_needed)
  is_needed
}

fn sum_of(register: Int, start: Id, end: Node) -> Sum? {
  :binary(operator, a, b) = end else return none
  if operator is not :add | :bit_xor or (a != start and b != start) { return none }
  Sum { register, is_xor: operator is :bit_xor, term: if a == start { b } else { a } }
}

fn step_for(to: Id, node: Node) -> Step {
  match node {
    :binary(operator, a, b) => Step { action: Action.all[Int(operator)], to, a, b }
    :select(mask, a, b) => Step { action: :select, to, a, b, c: mask }
    :load(a, _) => Step { action: :load, to, a }
    :store(a, b, _) => Step { action: :store, to, a, b }
    :constant(_) | :start(_) | :lookup(_, _, _) => panic("this node is never a step")
  }
}

// Room for the columns, which all kernels can share.
pub type Columns { all: List<Column> = [] }

pub fn Columns.new() -> Columns { Columns {} }

// Executes passes from the loop's head, until there have been about `max_passes` or the next would
// leave the loop. Gives their tokens to `emit`, and returns how many there were.
pub fn Kernel.run(
  self,
  edit guest: Guest,
  edit columns: Columns,
  max_passes: Int,
  emit: fn([Token]),
) -> Int {
  columns.all.grow_to(@graph.nodes.size, [0; passes])
  compute(@graph.nodes, @uniform, guest, edit columns.all)
  (at_zero, at_one) = (@values_if_carried(0, guest), @values_if_carried(1, guest))
  strides = @inductions.map(carry => Affine {
    scale: at_one[carry.end] -% at_zero[carry.end],
    offset: at_zero[carry.end],
  })

  var total = 0, count = passes
  while count == passes and total < max_passes {
    count = @run_batch(strides, edit guest, edit columns.all)
    emit(columns.all[@graph.token][..count])
    total += count
  }

  total
}

data Affine { scale: u32, offset: u32 }

inline fn Affine.apply(self, value: u32) -> u32 { value *% @scale +% @offset }

// Evaluates the affine nodes, as if each register that changes started with the same value.
fn Kernel.values_if_carried(self, value: u32, guest: Guest) -> List<u32> {
  var values = List<u32>()
  for id, node in @graph.nodes {
    values.push(match node {
      :constant(number) => number
      :start(register) => if @graph.ends[register] == id {
        guest.registers[register]
      } else {
        value
      }
      :binary(operator, a, b) => operator.apply(values[a], values[b])
      :select(mask, a, b) => if values[mask] != 0 { values[a] } else { values[b] }
      :load(_, _) | :store(_, _, _) | :lookup(_, _, _) => 0
    })
  }

  values
}

// Returns how many passes stayed in the loop. Only those take effect.
fn Kernel.run_batch(self, strides: [Affine], edit guest: Guest, edit columns: [Column]) -> Int {
  for at, carry in @inductions {
    fill_induction(edit columns[carry.start], guest.registers[carry.register], strides[at])
  }

  compute(@graph.nodes, @early, guest, edit columns)
  count = passes_before_leaving(columns[@graph.leaves])
  if count == 0 { return 0 }

  for carry in @carries { columns[carry.start][0] = guest.registers[carry.register] }
  if not @steps.is_empty() { interpret(@steps, count, edit guest.memory, edit columns) }
  if not @lookups.is_empty() { look_up(@lookups, count, edit guest.cache, edit columns) }
  compute(@graph.nodes, @late, guest, edit columns)

  for sum in @sums {
    accumulate(edit guest.registers[sum.register], sum.is_xor, columns[sum.term][..count])
  }

  for register in @results {
    guest.registers[register] = columns[@graph.ends[register]][count - 1]
  }

  count
}

// After this many passes of an induction, the rest can be computed that many at a time.
const leap = 32

simd fn fill_induction(edit column: Column, first: u32, stride: Affine) {
  var row = [first; leap], by_leap = stride
  for at in 1..leap { row[at] = stride.apply(row[at - 1]) }
  for _ in 0..leap.trailing_zeros() {
    by_leap = Affine {
      scale: by_leap.scale *% by_leap.scale,
      offset: by_leap.apply(by_leap.offset),
    }
  }

  for start in 0..passes by leap {
    for at in 0..leap { column[start + at] = row[at] }
    for at in 0..leap { row[at] = by_leap.apply(row[at]) }
  }
}

simd fn compute(nodes: [Node], ids: [Id], guest: Guest, edit columns: [Column]) {
  for id in ids {
    compute_column(nodes[id], guest, columns[..id], edit columns[id])
  }
}

inline fn compute_column(node: Node, guest: Guest, earlier: [Column], edit out: Column) {
  match node {
    :constant(number) => out.fill(number)
    :start(register) => out.fill(guest.registers[register])
    :binary(operator, a, b) => {
      (left, right) = (earlier[a], earlier[b])
      match operator {
        :add => combine(:add, left, right, edit out)
        :subtract => combine(:subtract, left, right, edit out)
        :multiply => combine(:multiply, left, right, edit out)
        :bit_and => combine(:bit_and, left, right, edit out)
        :bit_or => combine(:bit_or, left, right, edit out)
        :bit_xor => combine(:bit_xor, left, right, edit out)
        :shift_left => combine(:shift_left, left, right, edit out)
        :shift_right => combine(:shift_right, left, right, edit out)
        :equal => combine(:equal, left, right, edit out)
        :less => combine(:less, left, right, edit out)
      }
    }
    :select(mask, a, b) => {
      (masks, left, right) = (earlier[mask], earlier[a], earlier[b])
      for at in 0..passes { out[at] = selected(masks[at], left[at], right[at]) }
    }
    :load(address, _) => {
      addresses = earlier[address]
      for at in 0..passes { out[at] = loaded(guest.memory, addresses[at]) }
    }
    :store(_, _, _) | :lookup(_, _, _) => panic("this node has no vector form")
  }
}

inline fn combine(operator: Operator, left: Column, right: Column, edit out: Column) {
  for at in 0..passes { out[at] = operator.apply(left[at], right[at]) }
}

inline fn selected(mask: u32, a: u32, b: u32) -> u32 { (a & mask) | (b & ~mask) }

inline fn loaded(memory: [u32; memory_words], address: u32) -> u32 {
  if address < memory_words { memory[address] } else { 0 }
}

simd fn passes_before_leaving(leaves: Column) -> Int {
  var any = u32(0)
  for mask in leaves { any |= mask }
  if any == 0 { passes } else { leaves.find_where(mask => mask != 0) else passes }
}

simd fn accumulate(edit register: u32, is_xor: Bool, terms: [u32]) {
  var total = register
  if is_xor {
    for term in terms { total ^= term }
  } else {
    for term in terms { total +%= term }
  }

  register = total
}

type Count = Int where 1 <= it <= passes

fn interpret(
  steps: [Step],
  count: Count,
  edit memory: [u32; memory_words],
  edit columns: [Column],
) {
  hint.no_inline()
  for pass in 0..count {
    for step in steps {
      (a, b) = (columns[step.a][pass], columns[step.b][pass])
      match step.action {
        :add => columns[step.to][pass] = Operator.add.apply(a, b)
        :subtract => columns[step.to][pass] = Operator.subtract.apply(a, b)
        :multiply => columns[step.to][pass] = Operator.multiply.apply(a, b)
        :bit_and => columns[step.to][pass] = Operator.bit_and.apply(a, b)
        :bit_or => columns[step.to][pass] = Operator.bit_or.apply(a, b)
        :bit_xor => columns[step.to][pass] = Operator.bit_xor.apply(a, b)
        :shift_left => columns[step.to][pass] = Operator.shift_left.apply(a, b)
        :shift_right => columns[step.to][pass] = Operator.shift_right.apply(a, b)
        :equal => columns[step.to][pass] = Operator.equal.apply(a, b)
        :less => columns[step.to][pass] = Operator.less.apply(a, b)
        :select => columns[step.to][pass] = selected(columns[step.c][pass], a, b)
        :load => columns[step.to][pass] = loaded(memory, a)
        :store => if a < memory_words { memory[a] = b }
        :carry => if pass + 1 < passes { columns[step.to][pass + 1] = a }
      }
    }
  }
}

fn look_up(lookups: [Lookup], count: Count, edit cache: Cache, edit columns: [Column]) {
  hint.no_inline()
  var writers = cache.writers
  for pass in 0..count {
    start = writers
    for lookup in lookups {
      address = Address.of(columns[lookup.address][pass]) else continue
      columns[lookup.to][pass] = cache.look_up(address, lookup.is_store, start, edit writers)
    }
  }

  cache.writers = writers
}
