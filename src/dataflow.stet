// One pass through a loop, as a graph of values with no branches. Both sides of a branch are
// computed, and each register is selected where they meet.
import ./bytecode { Instruction, Opcode, register_count }
import ./machine { memory_words }
import ./token { max_accesses, max_outcomes }

// A longer loop isn't worth the search.
const max_instructions = 96
const max_nodes = 256

pub type Id = u8

// A comparison gives a mask, which is all ones or all zeros.
pub type Operator =
  | add
  | subtract
  | multiply
  | bit_and
  | bit_or
  | bit_xor
  | shift_left
  | shift_right
  | equal
  | less

const all_ones = u32.max_value()

pub inline fn Operator.apply(self, a: u32, b: u32) -> u32 {
  match self {
    :add => a +% b
    :subtract => a -% b
    :multiply => a *% b
    :bit_and => a & b
    :bit_or => a | b
    :bit_xor => a ^ b
    :shift_left => a <<% (b % 32)
    :shift_right => a >> (b % 32)
    :equal => if a == b { all_ones } else { 0 }
    :less => if a < b { all_ones } else { 0 }
  }
}

// A node only names earlier ones. An access does nothing if its address is outside the memory, and
// its number keeps it apart from the others.
pub type Node =
  | constant(u32)
  | start(register: Int)  // its value as the pass begins
  | binary(Operator, Id, Id)
  | select(mask: Id, Id, Id)
  | load(address: Id, access: Int)
  | store(address: Id, value: Id, access: Int)
  | lookup(address: Id, access: Int, is_store: Bool)  // twice the nearness, plus 1 for a miss

pub fn Node.inputs(self) -> List<Id> {
  match self {
    :constant(_) | :start(_) => []
    :load(a, _) | :lookup(a, _, _) => [a]
    :binary(_, a, b) | :store(a, b, _) => [a, b]
    :select(mask, a, b) => [mask, a, b]
  }
}

// `leaves` is a mask that's set if the pass would leave the loop or fault. The rest is then wrong.
pub data Graph { nodes: List<Node>, ends: [Id; register_count], leaves: Id, token: Id }

// The parts of the pass's token are treated as three more registers.
const outcomes = register_count
const accesses = register_count + 1
const access_shift = register_count + 2

// The values on the way to an instruction, and a mask for whether the pass goes that way.
data Path { mask: Id, values: [Id; register_count + 3] }

data Builder {
  head: Int,
  nodes: List<Node> = [],
  is_too_large: Bool = false,

  // Whether each instruction that has been seen leads back to the head, and those that do, last
  // first.
  leads_back: Map<Int, Bool> = Map(),
  order: List<Int> = [],

  arrivals: Map<Int, Path> = Map(),
  leaves: Id = 0,
  outcome_count: Int = 0,
  access_count: Int = 0,
}

// Returns none unless there's a loop from `head` back to it, whose passes each fit in one token.
pub fn of_loop(program: [Instruction], head: Int) -> Graph? {
  var builder = Builder { head }
  if not builder.search(program, head) { return none }

  (zero, one) = (builder.constant(0), builder.constant(1))
  var first = Path { mask: builder.constant(all_ones), values: [zero; register_count + 3] }
  for register in 1..register_count { first.values[register] = builder.add(:start(register)) }
  (first.values[outcomes], builder.leaves) = (one, zero)

  builder.translate(program, head, first)
  for at in builder.order.reversed() {
    if at != head {
      builder.translate(program, at, try builder.arrivals.swap_remove(at))
    }
  }

  last = try builder.arrivals.swap_remove(head)
  shifted = builder.binary(:shift_left, last.values[outcomes], builder.constant(24))
  token = builder.binary(:bit_or, shifted, last.values[accesses])
  fits = 1 <= builder.outcome_count <= max_outcomes and builder.access_count <= max_accesses
  if builder.is_too_large or not fits { return none }

  var ends = [zero; register_count]
  ends.copy_from(last.values[..register_count])
  Graph { nodes: builder.nodes, ends, leaves: builder.leaves, token }
}

// Returns whether the instruction leads back to the head. A way that goes round an inner loop, or
// through a division or a halt, counts as leaving.
fn Builder.search(edit self, program: [Instruction], at: Int) -> Bool {
  if @leads_back.get(at) is some(known) { return known }
  instruction = program.get(at) else return false
  if @leads_back.size == max_instructions { return false }

  @leads_back[at] = false
  var found = false
  for next in @successors(instruction, at) {
    if next == @head or @search(program, next) { found = true }
  }

  @leads_back[at] = found
  if found { @order.push(at) }
  found
}

// What follows the loop's own branch isn't part of it, even if an outer loop leads back.
fn Builder.successors(self, instruction: Instruction, at: Int) -> List<Int> {
  target = Int(instruction.number)
  match instruction.opcode {
    :halt | :divide => []
    :jump => [target]
    _ if instruction.opcode.form is not :branch => [at + 1]
    else => if target == @head { [target] } else { [at + 1, target] }
  }
}

// Whether going from one instruction to another stays in the pass, or ends it at the head.
fn Builder.stays(self, program: [Instruction], from: Int, to: Int) -> Bool {
  is_later = @order.find(to) is some(place) and place < (@order.find(from) else 0)
  @successors(program[from], from).has(to) and (to == @head or is_later)
}

fn Builder.translate(edit self, program: [Instruction], at: Int, take path: Path) {
  Instruction { opcode, d, a, b, number } = program[at]
  (left, right, constant) = (path.values[a], path.values[b], @constant(number))
  var value = constant
  match opcode.form {
    :jump => return @arrive(number, path)
    :branch => return @branch(program, at, path)
    :load | :store =>
      value = @access(edit path, @binary(:add, left, constant), right, opcode is :store)
    :arithmetic => value = @binary(operator_of(opcode), left, @binary(:add, right, constant))
    :constant | :answer => {}
  }

  if d != 0 { path.values[d] = value }
  @arrive(at + 1, path)
}

fn operator_of(opcode: Opcode) -> Operator {
  Operator.from_name(opcode.name) else panic("the search left out divisions")
}

fn Builder.branch(edit self, program: [Instruction], at: Int, path: Path) {
  Instruction { opcode, a, b, number, .. } = program[at]
  holds =
    @binary(if opcode is :branch_if_less { :less } else { :equal }, path.values[a], path.values[b])
  fails_to_hold = @binary(:bit_xor, holds, @constant(all_ones))
  can_part = @stays(program, at, at + 1) and @stays(program, at, number)
  @outcome_count += 1

  for is_taken in [false, true] {
    to = if is_taken { Int(number) } else { at + 1 }
    condition = if is_taken != (opcode is :branch_if_unequal) { holds } else { fails_to_hold }
    mask = @binary(:bit_and, condition, path.mask)
    if not @stays(program, at, to) {
      @leaves = @binary(:bit_or, mask, @leaves)
      continue
    }

    // A pass that leaves is thrown away, so the mask needn't rule it out.
    var onward = Path { ..path, mask: if can_part { mask } else { path.mask } }
    @add_outcome(edit onward, @constant(u32(Int(is_taken))))
    @arrive(to, onward)
  }
}

// Returns the value that's loaded.
fn Builder.access(edit self, edit path: Path, sum: Id, stored: Id, is_store: Bool) -> Id {
  is_outside = @binary(:less, @constant(memory_words - 1), sum)
  @leaves = @binary(:bit_or, @binary(:bit_and, is_outside, path.mask), @leaves)
  address = @select(path.mask, sum, @constant(memory_words))
  access = @access_count
  (@access_count, @outcome_count) = (access + 1, @outcome_count + 1)

  lookup = @add(:lookup(address, access, is_store))
  @add_outcome(edit path, @binary(:bit_and, lookup, @constant(1)))
  nearness = @binary(:shift_right, lookup, @constant(1))
  placed = @binary(:shift_left, nearness, path.values[access_shift])
  path.values[accesses] = @binary(:bit_or, placed, path.values[accesses])
  path.values[access_shift] = @binary(:add, path.values[access_shift], @constant(8))
  @add(if is_store { :store(address, stored, access) } else { :load(address, access) })
}

fn Builder.add_outcome(edit self, edit path: Path, bit: Id) {
  shifted = @binary(:shift_left, path.values[outcomes], @constant(1))
  path.values[outcomes] = @binary(:bit_or, shifted, bit)
}

fn Builder.arrive(edit self, at: Int, take path: Path) {
  if @arrivals.swap_remove(at) is some(other) {
    for register, value in other.values {
      path.values[register] = @select(path.mask, path.values[register], value)
    }

    path.mask = @binary(:bit_or, path.mask, other.mask)
  }

  @arrivals[at] = path
}

fn Builder.constant(edit self, number: u32) -> Id { @add(:constant(number)) }

fn Builder.binary(edit self, operator: Operator, a: Id, b: Id) -> Id {
  match (operator, @nodes[a], @nodes[b]) {
    (_, :constant(x), :constant(y)) => @constant(operator.apply(x, y))
    (:add | :bit_or | :shift_left, _, :constant(0)) => a
    (:bit_and, _, :constant(mask)) if mask == all_ones => a
    else => @add(:binary(operator, a, b))
  }
}

fn Builder.select(edit self, mask: Id, a: Id, b: Id) -> Id {
  if a == b or @nodes[mask] == :constant(all_ones) { a } else { @add(:select(mask, a, b)) }
}

fn Builder.add(edit self, node: Node) -> Id {
  if @nodes.find(node) is some(id) { return u8(id) }
  if @nodes.size == max_nodes { @is_too_large = true } else { @nodes.push(node) }
  u8(@nodes.size - 1)
}
