// Executes many passes of a loop at once. Each node of the loop's graph has a column, with its
// value in each pass, and most columns can be computed whole, with vector instructions.
//
// What ties one pass to the next is the memory and the registers that are carried over. A register
// that's only scaled and offset, or only folded into, has a vector form too. The rest are
// interpreted a pass at a time, between the columns that they need and those that need them.
//
// Nothing is proved of how this file plans that work. Each plan is checked before it's used, in
// plan_check.stet.
part columns, plan_check, truth

import ./bytecode { Instruction, Register, register_count }
import ./dataflow { Graph, Id, Node, Operator, max_nodes }
import ./guest { Cache, Guest }
import ./machine { Address, memory_words }
import ./meaning { Memory, Pass, Registers, is_at, is_loop_of, is_run }
import ./token { Token, Writer }

pub const passes = 256

type Column = [u32; passes]

// A column for every Id.
type Table = [Column; max_nodes]

// A register whose value at the start of a pass is the node `start`, and at its end `end`.
data Carry { register: Register, start: Id, end: Id }

// A register that no pass reads, except to fold `term` into it.
data Fold { register: Register, how: Folding, term: Id }

// `replace` keeps the term of the last pass whose mask has the given value.
type Folding = add | bit_xor | replace(mask: Id, is_set: Bool)

// A step of the part that's interpreted, which sets the column `to`.
data Step { action: Action, to: Id, a: Id, b: Id = 0, c: Id = 0 }

// The first of these are the Operators, in the same order.
type Action =
  | add
  | subtract
  | multiply
  | bit_and
  | bit_or
  | bit_xor
  | shift_left
  | shift_right
  | equal
  | less
  | select
  | load
  | store

// A load, one operation on its value, and a store of the result to the same address.
data Update { address: Id, loaded: Id, operator: Operator, operand: Id, stored: Id }

data Lookup { to: Id, address: Id, is_store: Bool }

// The fields are in the order in which they're run.
pub type Kernel {
  graph: Graph,
  roles: [Role; max_nodes] = [:unused; max_nodes],
  uniform: List<Id> = [],  // the same in every pass
  inductions: List<Carry> = [],
  early: List<Id> = [],
  steps: List<Step> = [],
  carries: List<Carry> = [],
  update: Update? = none,  // in place of the steps, if that's all they do
  lookups: List<Lookup> = [],
  late: List<Id> = [],
  folds: List<Fold> = [],
  results: List<Register> = [],  // the other registers that change
}

// How a node depends on the registers at the start of its pass.
type Shape = uniform | affine(register: Int) | varying

fn shapes_of(graph: Graph) -> List<Shape> {
  var shapes = List<Shape>()
  for id, node in graph.nodes {
    shape: Shape = match node {
      :start(register) => if graph.ends[register] == id { :uniform } else { :affine(register) }
      :load(_) | :store(_, _) | :lookup(_, _, _) => :varying
      _ if node.inputs().all(input => shapes[input] is :uniform) => :uniform
      :binary(operator, a, b) => combined(operator, shapes[a], shapes[b])
      else => :varying
    }

    shapes.push(shape)
  }

  shapes
}

fn combined(operator: Operator, a: Shape, b: Shape) -> Shape {
  match operator {
    :add | :subtract if a == b => a
    :add | :subtract | :multiply | :shift_left if b is :uniform => a
    :add | :subtract | :multiply if a is :uniform => b
    else => :varying
  }
}

// Marks the nodes that the marked ones are computed from.
fn mark_inputs(graph: Graph, edit marks: [Bool]) {
  for id, node in reverse graph.nodes {
    if marks[id] {
      for input in node.inputs() { marks[input] = true }
    }
  }
}

// Marks the nodes that are computed from the marked ones.
fn mark_users(graph: Graph, edit marks: [Bool]) {
  for id, node in graph.nodes {
    if node.inputs().any(input => marks[input]) { marks[id] = true }
  }
}

// Returns none if which way a pass leaves, or which addresses it uses, would only be known once the
// earlier passes had changed the memory. They couldn't then be undone.
pub fn Kernel.of(graph: Graph) -> Kernel? {
  claim if result is some(kernel) { kernel.is_sound() and kernel.graph == graph }

  kernel = try plan(graph)
  if kernel.is_sound() { kernel } else { none }
}

fn plan(take graph: Graph) -> Kernel? {
  var kernel = Kernel { graph }
  nodes = copy kernel.graph.nodes
  shapes = shapes_of(kernel.graph)
  var is_needed = kernel.sort_registers(shapes)

  has_store = nodes.any(node => node is :store(_, _))
  var waits = nodes.map(node => has_store and node is :load(_) | :store(_, _))
  for carry in kernel.carries { waits[carry.start] = true }
  var is_step = copy waits
  for carry in kernel.carries { is_step[carry.end] = true }
  mark_inputs(kernel.graph, edit is_step)
  mark_users(kernel.graph, edit waits)
  for id in 0..nodes.size { is_step[id] = is_step[id] and waits[id] }

  for id, node in nodes {
    if node is :lookup(address, _, is_store) {
      if waits[address] { return none }
      kernel.lookups.push(Lookup { to: u8(id), address, is_store })
    }
  }

  var is_for_token = nodes.map(node => node is :lookup(_, _, _))
  mark_users(kernel.graph, edit is_for_token)
  if waits[kernel.graph.leaves] { return none }

  for id, node in nodes {
    if not is_needed[id] { continue }
    if is_for_token[id] {
      kernel.roles[id] = :for_token
      if node is not :lookup(_, _, _) { kernel.late.push(u8(id)) }
    } else if shapes[id] is :uniform {
      kernel.roles[id] = :uniform
      kernel.uniform.push(u8(id))
    } else if node is :start(_) {
      continue
    } else if is_step[id] {
      kernel.roles[id] = if node is :store(_, _) { :store } else { :step }
      kernel.steps.push(try step_for(u8(id), node))
    } else if waits[id] {
      kernel.roles[id] = :late
      kernel.late.push(u8(id))
    } else {
      kernel.roles[id] = :early
      kernel.early.push(u8(id))
    }
  }

  for carry in kernel.inductions { kernel.roles[carry.start] = :induction }
  for carry in kernel.carries { kernel.roles[carry.start] = :carry }
  if kernel.carries.is_empty() { kernel.update = as_update(kernel.steps) }
  kernel
}

fn as_update(steps: [Step]) -> Update? {
  [load, change, store] = steps else return none
  operator = try Operator.all.get(Int(change.action))
  is_update = load.action is :load
    and store.action is :store
    and store.a == load.a
    and change.a == load.to
    and change.b != load.to
    and store.b == change.to
  if not is_update { return none }
  Update { address: load.a, loaded: load.to, operator, operand: change.b, stored: change.to }
}

// Decides how each register gets from pass to pass, and returns which nodes have to be computed.
fn Kernel.sort_registers(edit self, shapes: [Shape]) -> List<Bool> {
  nodes = copy @graph.nodes
  var uses = List.filled(nodes.size, 0)
  for id in nodes.flat_map(node => node.inputs()) + @graph.ends[..] { uses[id] += 1 }

  var is_needed = nodes.map(node => node is :store(_, _) | :lookup(_, _, _))
  (is_needed[@graph.leaves], is_needed[@graph.token]) = (true, true)
  for id, node in nodes {
    :start(register) = node else continue
    (start, end) = (u8(id), @graph.ends[register])
    if end == start { continue }
    if uses[start] == 1 and uses[end] == 1 and fold_of(register, start, nodes[end]) is some(fold) {
      @folds.push(fold)
      for input in nodes[end].inputs() { is_needed[input] = true }
      continue
    }

    @results.push(register)
    is_needed[end] = true
    if uses[start] == 0 { continue }
    if shapes[end] is :uniform or shapes[end] == :affine(register) {
      @inductions.push(Carry { register, start, end })
    } else {
      @carries.push(Carry { register, start, end })
    }
  }

  mark_inputs(@graph, edit is_needed)
  is_needed
}

fn fold_of(register: Register, start: Id, end: Node) -> Fold? {
  (how, a, b): (Folding, Id, Id) = match end {
    :binary(:add, a, b) => (:add, a, b)
    :binary(:bit_xor, a, b) => (:bit_xor, a, b)
    :select(mask, a, b) => (:replace(mask, is_set: b == start), a, b)
    else => return none
  }

  if a != start and b != start { return none }
  Fold { register, how, term: if a == start { b } else { a } }
}

fn step_for(to: Id, node: Node) -> Step? {
  match node {
    :binary(operator, a, b) => Step { action: Action.all[Int(operator)], to, a, b }
    :select(mask, a, b) => Step { action: :select, to, a, b, c: mask }
    :load(a) => Step { action: :load, to, a }
    :store(a, b) => Step { action: :store, to, a, b }
    :constant(_) | :start(_) | :lookup(_, _, _) => none
  }
}
