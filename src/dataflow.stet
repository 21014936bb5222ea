// One pass through a loop, as a graph of values with no branches. Both sides of a branch are
// computed, and each register is selected where they meet.
part paths

import ./bytecode { Instruction, Opcode, Register, register_count }
import ./machine { memory_words }
import ./meaning { Memory, Pass, goes_on, is_at, is_loop_of, machine_goes_on, stored, written }
import ./token { max_accesses, max_outcomes }

// A longer loop isn't worth the search.
const max_instructions = 96
pub const max_nodes = 256

pub type Id = u8

// A comparison gives a mask, which is all ones or all zeros.
pub type Operator =
  | add
  | subtract
  | multiply
  | bit_and
  | bit_or
  | bit_xor
  | shift_left
  | shift_right
  | equal
  | less

const all_ones = u32.max_value()

pub inline fn Operator.apply(self, a: u32, b: u32) -> u32 {
  match self {
    :add => a +% b
    :subtract => a -% b
    :multiply => a *% b
    :bit_and => a & b
    :bit_or => a | b
    :bit_xor => a ^ b
    :shift_left => a <<% (b % 32)
    :shift_right => a >> (b % 32)
    :equal => if a == b { all_ones } else { 0 }
    :less => if a < b { all_ones } else { 0 }
  }
}

// A node only names earlier ones. An access does nothing if its address is outside the memory, and
// a lookup's number keeps it apart from the others.
pub type Node =
  | constant(u32)
  | start(register: Register)  // its value as the pass begins
  | binary(Operator, Id, Id)
  | select(mask: Id, Id, Id)
  | load(address: Id)
  | store(address: Id, value: Id)
  | lookup(address: Id, access: Int, is_store: Bool)  // twice the nearness, plus 1 for a miss

pub fn Node.inputs(self) -> List<Id> {
  match self {
    :constant(_) | :start(_) => []
    :load(a) | :lookup(a, _, _) => [a]
    :binary(_, a, b) | :store(a, b) => [a, b]
    :select(mask, a, b) => [mask, a, b]
  }
}

pub fn Node.follows_its_inputs(self, id: Int) -> Bool {
  match self {
    :constant(_) | :start(_) => true
    :load(a) | :lookup(a, _, _) => a < id
    :binary(_, a, b) | :store(a, b) => a < id and b < id
    :select(mask, a, b) => mask < id and a < id and b < id
  }
}

// `leaves` is a mask that's set if the pass would leave the loop or fault. The rest is then wrong.
pub data Graph { nodes: List<Node>, ends: [Id; register_count], leaves: Id, token: Id }

// The parts of the pass's token are treated as three more registers.
const outcomes = register_count
const accesses = register_count + 1
const access_shift = register_count + 2

// The values on the way to an instruction, and a mask for whether the pass goes that way.
data Path { mask: Id, values: [Id; register_count + 3] }

data Builder {
  program: [Instruction],
  head: Int,
  nodes: List<Node> = [:constant(0)],
  is_too_large: Bool = false,

  // Whether each instruction that has been seen leads back to the head, and those that do, last
  // first.
  leads_back: Map<Int, Bool> = Map(),
  order: List<Int> = [],

  arrivals: Map<Int, Path> = Map(),
  leaves: Id = 0,
  outcome_count: Int = 0,
  access_count: Int = 0,
}

// Returns none unless there's a loop from `head` back to it, whose passes each fit in one token.
pub fn of_loop(program: [Instruction], head: Int) -> Graph? {
  proved require program.size < 1 << 32
  claim if result is some(graph) { is_loop_of(graph, program, head) }

  var builder = Builder { program, head }
  if not builder.search(head) { return none }

  first = builder.first_path()
  builder.translate(head, first)
  for at in builder.order.reversed() {
    invariant builder.program == program
    invariant every pass: Pass {
      if builder.allows(pass) and starts_at(pass, program, head) { builder.is_waiting(pass) }
    }

    if at != head { builder.translate(at, try builder.pick_up(at)) }
  }

  last = try builder.pick_up(head)
  if not builder.arrivals.is_empty() { return none }
  token = builder.token_of(last)
  fits = 1 <= builder.outcome_count <= max_outcomes and builder.access_count <= max_accesses
  if builder.is_too_large or not fits { return none }

  var ends = [u8(0); register_count]
  ends.copy_from(last.values[..register_count])
  Graph { nodes: builder.nodes, ends, leaves: builder.leaves, token }
}

fn Builder.first_path(edit self) -> Path {
  claim @arrivals == old @arrivals and @program == old @program
  claim every pass: Pass {
    if @allows(pass) {
      @extends(old self, pass)
        and pass.values[result.mask] == all_ones
        and if pass.registers[0] == 0 { pass.gather(result.values) == pass.registers }
    }
  }

  zero = @constant(0)
  var first = Path { mask: @constant(all_ones), values: [zero; register_count + 3] }
  first.values[outcomes] = @constant(1)
  for register in 1..register_count {
    invariant every pass: Pass {
      if @allows(pass) {
        @extends(old self, pass)
          and pass.values[first.mask] == all_ones
          and pass.values[first.values[0]] == 0
          and every done in 1..register { pass.values[first.values[done]] == pass.registers[done] }
      }
    }

    first.values[register] = @add(:start(u8(register)))
  }

  first
}

fn Builder.token_of(edit self, path: Path) -> Id {
  claim every pass: Pass {
    if @allows(pass) { @extends(old self, pass) }
  }

  shifted = @binary(:shift_left, path.values[outcomes], @constant(24))
  @binary(:bit_or, shifted, path.values[accesses])
}

// Returns whether the instruction leads back to the head. A way that goes round an inner loop, or
// through a division or a halt, counts as leaving.
fn Builder.search(edit self, at: Int) -> Bool {
  if @leads_back.get(at) is some(known) { return known }
  instruction = @program.get(at) else return false
  if @leads_back.size == max_instructions { return false }

  @leads_back[at] = false
  var found = false
  for next in @successors(instruction, at) {
    if next == @head or @search(next) { found = true }
  }

  @leads_back[at] = found
  if found { @order.push(at) }
  found
}

// What follows the loop's own branch isn't part of it, even if an outer loop leads back.
fn Builder.successors(self, instruction: Instruction, at: Int) -> List<Int> {
  target = Int(instruction.number)
  match instruction.opcode {
    :halt | :divide => []
    :jump => [target]
    _ if instruction.opcode.form is not :branch => [at + 1]
    else => if target == @head { [target] } else { [at + 1, target] }
  }
}

// Whether going from one instruction to another stays in the pass, or ends it at the head.
fn Builder.stays(self, from: Int, to: Int) -> Bool {
  is_later = @order.find(to) is some(place) and place < (@order.find(from) else 0)
  @successors(@program[from], from).has(to) and (to == @head or is_later)
}

fn Builder.translate(edit self, at: Int, take path: Path) {
  proved require @program.size < 1 << 32
  claim @has_followed(old self, at, old path)

  Instruction { opcode, number, .. } = @program[at]
  proof @goes_on(at, path)
  match opcode.form {
    :jump => @arrive(number, path)
    :branch => @branch(at, path)
    :load | :store => @arrive(at + 1, @access(at, path))
    :constant | :arithmetic | :answer => @arrive(at + 1, @compute(at, path))
  }
}

fn Builder.compute(edit self, at: Int, take path: Path) -> Path {
  proved require 0 <= at < @program.size < 1 << 32
  claim @has_moved_on(old self, at, old path, result)

  proof @goes_on(at, path)
  Instruction { opcode, d, a, b, number } = @program[at]
  var value = @constant(number)
  if opcode is not :set {
    operator = operator_of(opcode) else panic("the search left out halts and divisions")
    value = @binary(operator, path.values[a], @binary(:add, path.values[b], value))
  }

  path.writing(d, value)
}

fn Path.writing(take self, d: Register, value: Id) -> Path {
  claim result.mask == old @mask
  claim every pass: Pass {
    pass.gather(result.values) == written(pass.gather(old @values), d, pass.values[value])
  }

  if d != 0 { @values[d] = value }
  self
}

pub table operator_of(opcode: Opcode) -> Operator? {
  :add         => :add
  :subtract    => :subtract
  :multiply    => :multiply
  :bit_and     => :bit_and
  :bit_or      => :bit_or
  :bit_xor     => :bit_xor
  :shift_left  => :shift_left
  :shift_right => :shift_right
  else         => none
}

fn Builder.branch(edit self, at: Int, path: Path) {
  proved require 0 <= at < @program.size < 1 << 32 and @program[at].opcode.form is :branch
  claim @has_followed(old self, at, path)

  proof @goes_on(at, path)
  Instruction { opcode, a, b, number: target, .. } = @program[at]
  (taken, not_taken) = @conditions(opcode, path.values[a], path.values[b])
  (if_not_taken, if_taken) = (@both(not_taken, path.mask), @both(taken, path.mask))
  @outcome_count += 1

  // A pass that leaves is thrown away, so the mask of the way that stays needn't rule it out.
  match (@stays(at, at + 1), @stays(at, target)) {
    (true, true) => {
      @go(at + 1, path, if_not_taken, is_taken: false)
      @go(target, path, if_taken, is_taken: true)
    }
    (true, false) => {
      @leave_if(if_taken)
      @go(at + 1, path, path.mask, is_taken: false)
    }
    (false, true) => {
      @leave_if(if_not_taken)
      @go(target, path, path.mask, is_taken: true)
    }
    (false, false) => @leave_if(path.mask)
  }
}

// Returns a mask for whether the branch is taken, and one for whether it isn't.
fn Builder.conditions(edit self, opcode: Opcode, a: Id, b: Id) -> (Id, Id) {
  claim every pass: Pass {
    masks: (u32, u32) = if pass.is_taken(opcode, a, b) { (all_ones, 0) } else { (0, all_ones) }
    if @allows(pass) {
      @extends(old self, pass) and (pass.values[result.0], pass.values[result.1]) == masks
    }
  }

  holds = @binary(if opcode is :branch_if_less { :less } else { :equal }, a, b)
  fails_to_hold = @opposite(holds)
  if opcode is :branch_if_unequal { (fails_to_hold, holds) } else { (holds, fails_to_hold) }
}

fn Builder.opposite(edit self, mask: Id) -> Id {
  claim every pass: Pass {
    if @allows(pass) {
      @extends(old self, pass) and pass.values[result] == all_ones - pass.values[mask]
    }
  }

  @binary(:bit_xor, mask, @constant(all_ones))
}

fn Builder.both(edit self, a: Id, b: Id) -> Id {
  claim every pass: Pass {
    if @allows(pass) {
      @extends(old self, pass)
        and (if pass.values[a] == 0 { pass.values[result] == 0 })
        and (if pass.values[a] == all_ones { pass.values[result] == pass.values[b] })
    }
  }

  @binary(:bit_and, a, b)
}

fn Builder.go(edit self, to: Int, path: Path, mask: Id, is_taken: Bool) {
  claim @has_received(old self, to, Path { ..path, mask })

  var onward = Path { ..path, mask }
  @add_outcome(edit onward, @constant(u32(Int(is_taken))))
  @arrive(to, onward)
}

fn Builder.leave_if(edit self, mask: Id) {
  claim every pass: Pass {
    if @allows(pass) { @extends(old self, pass) and pass.values[mask] == 0 }
  }

  @leaves = @binary(:bit_or, mask, @leaves)
}

fn Builder.access(edit self, at: Int, take path: Path) -> Path {
  proved require 0 <= at < @program.size < 1 << 32 and @program[at].opcode is :load | :store
  claim @has_moved_on(old self, at, old path, result)

  proof @goes_on(at, path)
  Instruction { opcode, d, a, b, number } = @program[at]
  address = @address(path.mask, path.values[a], number)
  @look_up(edit path, address, is_store: opcode is :store)
  if opcode is :load { return path.writing(d, @load(address)) }
  @store(address, path.values[b])
  path
}

fn Builder.load(edit self, address: Id) -> Id {
  claim @has_added(old self, result, :load(address))

  @add_new(:load(address))
}

fn Builder.store(edit self, address: Id, value: Id) {
  claim every pass: Pass {
    after = stored((old self).memory(pass), pass.values[address], pass.values[value])
    if @allows(pass) { (old self).allows(pass) and @memory(pass) == after }
  }

  _ = @add_new(:store(address, value))
}

// A pass leaves if it would use an address outside the memory. If it doesn't come this way, it's
// given such an address, so that the access does nothing.
fn Builder.address(edit self, mask: Id, base: Id, offset: u32) -> Id {
  claim every pass: Pass {
    (sum, address) = (pass.values[base] +% offset, pass.values[result])
    if @allows(pass) {
      @extends(old self, pass)
        and (if pass.values[mask] == 0 { address == memory_words })
        and (if pass.values[mask] == all_ones { address == sum and sum < memory_words })
    }
  }

  sum = @binary(:add, base, @constant(offset))
  is_outside = @binary(:less, @constant(memory_words - 1), sum)
  @leave_if(@both(is_outside, mask))
  @select(mask, sum, @constant(memory_words))
}

// Adds an access to the path's token.
fn Builder.look_up(edit self, edit path: Path, address: Id, is_store: Bool) {
  claim path.is_like(old path) and every pass: Pass {
    if @allows(pass) { @extends(old self, pass) }
  }

  lookup = @add(:lookup(address, @access_count, is_store))
  (@access_count, @outcome_count) = (@access_count + 1, @outcome_count + 1)
  @add_outcome(edit path, @binary(:bit_and, lookup, @constant(1)))
  nearness = @binary(:shift_right, lookup, @constant(1))
  placed = @binary(:shift_left, nearness, path.values[access_shift])
  path.values[accesses] = @binary(:bit_or, placed, path.values[accesses])
  path.values[access_shift] = @binary(:add, path.values[access_shift], @constant(8))
}

fn Builder.add_outcome(edit self, edit path: Path, bit: Id) {
  claim path.is_like(old path) and every pass: Pass {
    if @allows(pass) { @extends(old self, pass) }
  }

  shifted = @binary(:shift_left, path.values[outcomes], @constant(1))
  path.values[outcomes] = @binary(:bit_or, shifted, bit)
}

fn Builder.arrive(edit self, at: Int, path: Path) {
  claim @has_received(old self, at, path)

  merged = if @arrivals.get(at) is some(other) { @merge(path, copy other) } else { path }
  @arrivals[at] = merged
}

fn Builder.pick_up(edit self, at: Int) -> Path? {
  claim every pass: Pass {
    if (old self).is_waiting(pass) and result is some(path) { @accounts_for(pass, at, path) }
  }

  @arrivals.swap_remove(at)
}

fn Builder.merge(edit self, path: Path, other: Path) -> Path {
  claim every pass: Pass {
    chosen = if pass.values[path.mask] != 0 { path } else { other }
    if @allows(pass) {
      @extends(old self, pass)
        and pass.values[result.mask] == pass.values[path.mask] | pass.values[other.mask]
        and pass.gather(result.values) == pass.gather(chosen.values)
    }
  }

  var merged = path
  for register, value in other.values {
    invariant every pass: Pass {
      chosen = if pass.values[path.mask] != 0 { path } else { other }
      if @allows(pass) {
        @extends(old self, pass) and every done in 0..register {
          pass.values[merged.values[done]] == pass.values[chosen.values[done]]
        }
      }
    }

    merged.values[register] = @select(path.mask, path.values[register], value)
  }

  Path { ..merged, mask: @binary(:bit_or, path.mask, other.mask) }
}

fn Builder.constant(edit self, number: u32) -> Id {
  claim @has_added(old self, result, :constant(number))

  @add(:constant(number))
}

fn Builder.binary(edit self, operator: Operator, a: Id, b: Id) -> Id {
  claim @has_added(old self, result, :binary(operator, a, b))

  match (operator, @nodes[a], @nodes[b]) {
    (_, :constant(x), :constant(y)) => @constant(operator.apply(x, y))
    (:add | :bit_or | :shift_left, _, :constant(0)) => a
    (:bit_and, _, :constant(mask)) if mask == all_ones => a
    else => @add(:binary(operator, a, b))
  }
}

fn Builder.select(edit self, mask: Id, a: Id, b: Id) -> Id {
  claim @has_added(old self, result, :select(mask, a, b))

  if a == b or @nodes[mask] == :constant(all_ones) { a } else { @add(:select(mask, a, b)) }
}

// Reuses an equal node, if there is one.
fn Builder.add(edit self, node: Node) -> Id {
  proved require node is not :load(_) | :store(_, _)
  claim @has_added(old self, result, node)

  if @nodes.find(node) is some(id) { u8(id) } else { @add_new(node) }
}

fn Builder.add_new(edit self, node: Node) -> Id {
  claim every pass: Pass {
    memory = (old self).memory(pass)
    if @allows(pass) {
      (old self).allows(pass)
        and @memory(pass) == pass.memory_after(node, memory)
        and pass.has(result, node, memory)
    }
  }

  if @nodes.size >= max_nodes { @is_too_large = true } else { @nodes.push(node) }
  u8(@nodes.size - 1)
}
