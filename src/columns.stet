// Runs a kernel.
part of kernel

// Room for the columns, which all kernels can share.
pub type Columns { all: Box<Table> = Box.of([[0; passes]; 256]) }

pub fn Columns.new() -> Columns { Columns {} }

// Executes passes from the loop's head, until there have been about `max_passes` or the next would
// leave the loop. Gives their tokens to `emit`, and returns how many there were.
pub fn Kernel.run(
  self,
  edit guest: Guest,
  edit columns: Columns,
  max_passes: Int,
  emit: fn([Token]),
) -> Int {
  proved require @is_sound() and guest.is_sound()
  claim result >= 0 and guest.is_sound() and @stays_on_course(old guest, guest)

  compute(@graph.nodes, @uniform, guest, edit columns.all)
  leaps = @start_inductions(guest, edit columns.all)
  var total = 0
  loop {
    invariant guest.is_sound() and @stays_on_course(old guest, guest)
    invariant @has_computed(:uniform, guest, columns.all)

    count = @run_batch(edit guest, edit columns.all)
    emit(columns.all[@graph.token][..count])
    total += count
    if count < passes or total >= max_passes { return total }
    @advance_inductions(leaps, edit columns.all)
  }
}

// Fills their columns, and returns what a whole batch of passes does to each.
fn Kernel.start_inductions(self, guest: Guest, edit columns: Table) -> List<Affine> {
  proved require @is_sound()
  claim never panics
  claim result.size == @inductions.size
  claim @keeps(0, old columns, columns)

  (at_zero, at_one) = (@values_if_carried(0, guest), @values_if_carried(1, guest))
  var leaps = List<Affine>()
  for carry in @inductions {
    stride = Affine { scale: at_one[carry.end] -% at_zero[carry.end], offset: at_zero[carry.end] }
    leaps.push(start_induction(edit columns[carry.start], guest.registers[carry.register], stride))
  }

  leaps
}

fn Kernel.advance_inductions(self, leaps: [Affine], edit columns: Table) {
  proved require @is_sound() and leaps.size == @inductions.size
  claim never panics
  claim @keeps(0, old columns, columns)

  for at, carry in @inductions { advance_induction(edit columns[carry.start], leaps[at]) }
}

data Affine { scale: u32, offset: u32 }

inline fn Affine.apply(self, value: u32) -> u32 { value *% @scale +% @offset }

// Evaluates the affine nodes, as if each register that changes started with the same value.
fn Kernel.values_if_carried(self, value: u32, guest: Guest) -> List<u32> {
  proved require meaning.is_in_order(@graph.nodes)
  claim never panics
  claim result.size == @graph.nodes.size

  var values = List<u32>()
  for id, node in @graph.nodes {
    values.push(match node {
      :constant(number) => number
      :start(register) => if @graph.ends[register] == id {
        guest.registers[register]
      } else {
        value
      }
      :binary(operator, a, b) => operator.apply(values[a], values[b])
      :select(mask, a, b) => if values[mask] != 0 { values[a] } else { values[b] }
      :load(_) | :store(_, _) | :lookup(_, _, _) => 0
    })
  }

  values
}

// Returns how many passes stayed in the loop. Only those take effect.
fn Kernel.run_batch(self, edit guest: Guest, edit columns: Table) -> Int {
  require guest.cache.writers < 1 << 61
  proved require @is_sound() and guest.is_sound() and @has_computed(:uniform, guest, columns)
  claim never panics
  claim terminates
  claim 0 <= result <= passes and @has_computed(:uniform, guest, columns)
  claim guest.is_sound() and @stays_on_course(old guest, guest)

  truth: Truth =
    proof_only(meaning.run_from(@graph, guest.registers, guest.memory.value, passes + 1))
  count = @run_early(guest, edit columns, truth)
  if count == 0 { return 0 }

  @run_steps(count, guest.registers, edit guest.memory, edit columns, truth)
  @run_lookups(count, edit guest.cache, edit columns)
  @run_late(count, guest, edit columns, truth)
  @update_registers(count, edit guest.registers, columns, truth)
  proof @batch_is_right(old guest, guest, truth, count)
  count
}

// Returns how many passes stay in the loop.
fn Kernel.run_early(self, guest: Guest, edit columns: Table, truth: Truth) -> Int {
  proved require @is_truth(truth) and starts_from(truth[0], guest)
  proved require @has_computed(:uniform, guest, columns)
  claim 0 <= result <= passes and @keeps(0, old columns, columns)
  claim if result > 0 { @are_true(columns, truth, 1, passes) }
  claim every n in 0..result { truth[n].values[@graph.leaves] == 0 }

  compute(@graph.nodes, @early, guest, edit columns)
  if not @inductions.all(carry => is_carried(carry, guest, columns)) { return 0 }
  proof @early_are_true(guest, columns, truth)
  passes_before_leaving(columns[@graph.leaves])
}

fn Kernel.run_steps(
  self,
  count: Count,
  registers: Registers,
  edit memory: Memory,
  edit columns: Table,
  truth: Truth,
) {
  proved require @is_truth(truth)
    and truth[0].registers == registers
    and truth[0].memories[0] == memory
  proved require @are_true(columns, truth, 1, passes)
  claim @has_stepped(count, memory, old columns, columns, truth)

  for nth, carry in @carries {
    invariant @keeps(1, old columns, columns) and @are_carried(@carries[..nth], 0, columns, truth)

    prove truth[0].obeys(carry.start, :start(carry.register))
    columns[carry.start][0] = registers[carry.register]
  }

  if @update is some(update) {
    @run_update(update, count, edit memory, edit columns, truth)
  } else if not (@steps.is_empty() and @carries.is_empty()) {
    @interpret(count, edit memory, edit columns, truth)
  } else {
    proof @has_nothing_to_step(truth, count)
  }
}

fn Kernel.run_lookups(self, count: Count, edit cache: Cache, edit columns: Table) {
  proved require @is_sound() and cache.is_sound() and cache.writers < 1 << 61
  claim never panics
  claim cache.is_sound() and @keeps(3, old columns, columns)

  match @lookups[..] {
    [] => {}
    [a] => look_up([a], count, edit cache, edit columns)
    [a, b] => look_up([a, b], count, edit cache, edit columns)
    [a, b, c, ..] => look_up([a, b, c], count, edit cache, edit columns)
  }
}

fn Kernel.run_late(self, count: Count, guest: Guest, edit columns: Table, truth: Truth) {
  proved require @is_truth(truth) and @are_true(columns, truth, 2, count)
  claim @keeps(2, old columns, columns) and @are_true(columns, truth, 3, count)

  compute(@graph.nodes, @late, guest, edit columns)
  proof @late_are_true(guest, columns, truth, count)
}

fn Kernel.update_registers(
  self,
  count: Count,
  edit registers: Registers,
  columns: Table,
  truth: Truth,
) {
  proved require @is_truth(truth) and @are_true(columns, truth, 3, count)
  proved require truth[0].registers == registers and registers[0] == 0
  claim registers == truth[count].registers and registers[0] == 0

  for nth, fold in @folds {
    invariant every register in 0..register_count {
      is_folded = @folds[..nth].any(done => done.register == register)
      registers[register] == truth[if is_folded { count } else { 0 }].registers[register]
    }

    proof @fold_is_right(fold, columns, truth, count)
    fold.apply(edit registers[fold.register], columns, count, truth)
  }

  for nth, register in @results {
    invariant every other in 0..register_count {
      is_set = @folds.any(done => done.register == other) or @results[..nth].has(u8(other))
      registers[other] == truth[if is_set { count } else { 0 }].registers[other]
    }

    registers[register] = columns[@graph.ends[register]][count - 1]
  }

  prove every register in 0..register_count {
    registers[register] == truth[count].registers[register]
  } by {
    @other_registers_are_fixed(truth, u8(register), count)
  }

  proof @other_registers_are_fixed(truth, 0, count)
}

// Fills the column, and returns what a whole batch of passes does to the register.
fn start_induction(edit column: Column, first: u32, stride: Affine) -> Affine {
  column[0] = first
  var leap = stride, filled = 1
  while filled < passes {
    invariant filled is 1 | 2 | 4 | 8 | 16 | 32 | 64 | 128 | 256

    for at in 0..filled { column[filled + at] = leap.apply(column[at]) }
    (leap, filled) =
      (Affine { scale: leap.scale *% leap.scale, offset: leap.apply(leap.offset) }, filled * 2)
  }

  leap
}

// Whether each pass starts with what the last one ended with. This stands in for a proof that an
// induction's column was filled rightly.
simd fn is_carried(carry: Carry, guest: Guest, columns: Table) -> Bool {
  claim result == has_carried(carry, guest, columns)

  (starts, ends) = (columns[carry.start], columns[carry.end])
  starts[0] == guest.registers[carry.register] and starts[1..] == ends[..passes - 1]
}

simd fn advance_induction(edit column: Column, leap: Affine) {
  for edit value in column { value = leap.apply(value) }
}

simd fn compute(nodes: [Node], ids: [Id], guest: Guest, edit columns: Table) {
  proved require meaning.is_in_order(nodes)
    and is_rising(ids)
    and every id in ids { id < nodes.size }
  proved require every id in ids { nodes[id] is not :store(_, _) | :lookup(_, _, _) }
  claim never panics
  claim every id in ids { is_computed(nodes[id], guest, columns, id) }
  claim every id in 0..max_nodes { ids.has(u8(id)) or columns[id] == (old columns)[id] }

  for id in ids {
    compute_column(nodes[id], guest, columns[..id], edit columns[id])
  }
}

inline fn compute_column(node: Node, guest: Guest, earlier: [Column], edit out: Column) {
  proved require node.follows_its_inputs(earlier.size)
  claim every n in 0..passes { out[n] == computed(node, guest, earlier, n) }

  match node {
    :constant(number) => out.fill(number)
    :start(register) => out.fill(guest.registers[register])
    :binary(operator, a, b) => {
      (left, right) = (earlier[a], earlier[b])
      match operator {
        :add => combine(:add, left, right, edit out)
        :subtract => combine(:subtract, left, right, edit out)
        :multiply => combine(:multiply, left, right, edit out)
        :bit_and => combine(:bit_and, left, right, edit out)
        :bit_or => combine(:bit_or, left, right, edit out)
        :bit_xor => combine(:bit_xor, left, right, edit out)
        :shift_left => combine(:shift_left, left, right, edit out)
        :shift_right => combine(:shift_right, left, right, edit out)
        :equal => combine(:equal, left, right, edit out)
        :less => combine(:less, left, right, edit out)
      }
    }
    :select(mask, a, b) => {
      (masks, left, right) = (earlier[mask], earlier[a], earlier[b])
      for at in 0..passes { out[at] = selected(masks[at], left[at], right[at]) }
    }
    :load(address) => {
      addresses = earlier[address]
      for at in 0..passes { out[at] = read_word(guest.memory, addresses[at]) }
    }
    :store(_, _) | :lookup(_, _, _) => panic("this node has no vector form")
  }
}

inline fn combine(operator: Operator, left: Column, right: Column, edit out: Column) {
  for at in 0..passes { out[at] = operator.apply(left[at], right[at]) }
}

inline fn selected(mask: u32, a: u32, b: u32) -> u32 {
  if mask != 0 { a } else { b }
}

inline fn read_word(memory: [u32; memory_words], address: u32) -> u32 {
  if address < memory_words { memory[address] } else { 0 }
}

simd fn passes_before_leaving(leaves: Column) -> Int {
  claim 0 <= result <= passes and every n in 0..result { leaves[n] == 0 }

  var bits = u32(0)
  for mask in leaves { bits |= mask }

  if bits == 0 { passes } else { leaves.find_where(mask => mask != 0) else passes }
}

simd fn Fold.apply(self, edit register: u32, columns: Table, count: Count, truth: Truth) {
  proved require truth.size > count and @follows(truth, columns, count)
  proved require register == truth[0].registers[@register]
  claim register == truth[count].registers[@register]

  terms = columns[@term][..count]
  var value = register
  match @how {
    :add => for term in terms { value +%= term }
    :bit_xor => for n, term in terms {
      invariant value == truth[n].registers[@register]

      value ^= term
    }
    :replace(mask, is_set) => {
      last = columns[mask][..count].find_last_where(bits => (bits != 0) == is_set)
      if last is some(pass) { value = terms[pass] }
    }
  }

  register = value
}

type Count = Int where 1 <= it <= passes

simd fn Kernel.interpret(
  self,
  count: Count,
  edit memory: Memory,
  edit columns: Table,
  truth: Truth,
) {
  proved require @is_truth(truth) and @can_step(0, memory, columns, truth)
  claim @has_stepped(count, memory, old columns, columns, truth)

  for pass in 0..count {
    invariant @has_stepped(pass, memory, old columns, columns, truth)
    invariant pass == passes or @can_step(pass, memory, columns, truth)

    @interpret_pass(pass, edit memory, edit columns, truth)
    if pass + 1 < passes { @carry_over(pass, edit columns, truth) }
  }
}

inline fn Kernel.interpret_pass(
  self,
  pass: Int,
  edit memory: Memory,
  edit columns: Table,
  truth: Truth,
) {
  proved require 0 <= pass < passes and @is_truth(truth) and @can_step(pass, memory, columns, truth)
  claim memory == truth[pass + 1].memories[0] and @is_true_before(max_nodes, pass, columns, truth)
  claim @keeps(1, old columns, columns) and differ_only_in(pass, old columns, columns)

  proof @skips_no_store(0, truth[pass])
  for nth, step in @steps {
    // The memory and the columns are the true pass's, up to this step's node.
    invariant memory == truth[pass].memories[@step_id(nth)]
    invariant @is_true_before(@step_id(nth), pass, columns, truth)

    proof @step_is_right(nth, pass, columns, truth)
    proof @skips_no_store(nth + 1, truth[pass])
    step.run(pass, edit memory, edit columns)
  }
}

inline fn Step.run(self, pass: Int, edit memory: Memory, edit columns: Table) {
  proved require 0 <= pass < passes
  claim memory == @memory_after(old memory, old columns, pass)
  claim @action is :store or columns[@to][pass] == @value(old memory, old columns, pass)
  claim differ_only_in(pass, old columns, columns)
  claim every id in 0..max_nodes { id == @to or columns[id] == (old columns)[id] }

  (a, b) = (columns[@a][pass], columns[@b][pass])
  match @action {
    :add => columns[@to][pass] = Operator.add.apply(a, b)
    :subtract => columns[@to][pass] = Operator.subtract.apply(a, b)
    :multiply => columns[@to][pass] = Operator.multiply.apply(a, b)
    :bit_and => columns[@to][pass] = Operator.bit_and.apply(a, b)
    :bit_or => columns[@to][pass] = Operator.bit_or.apply(a, b)
    :bit_xor => columns[@to][pass] = Operator.bit_xor.apply(a, b)
    :shift_left => columns[@to][pass] = Operator.shift_left.apply(a, b)
    :shift_right => columns[@to][pass] = Operator.shift_right.apply(a, b)
    :equal => columns[@to][pass] = Operator.equal.apply(a, b)
    :less => columns[@to][pass] = Operator.less.apply(a, b)
    :select => columns[@to][pass] = selected(columns[@c][pass], a, b)
    :load => columns[@to][pass] = read_word(memory, a)
    :store => if a < memory_words { memory[a] = b }
  }
}

// Starts each carried register's next pass with what this one ended with.
inline fn Kernel.carry_over(self, pass: Int, edit columns: Table, truth: Truth) {
  proved require 0 <= pass < passes - 1
    and @is_truth(truth)
    and @is_true_before(max_nodes, pass, columns, truth)
  claim @keeps(1, old columns, columns) and differ_only_in(pass + 1, old columns, columns)
  claim @are_carried(@carries, pass + 1, columns, truth)

  for nth, carry in @carries {
    invariant @keeps(1, old columns, columns) and differ_only_in(pass + 1, old columns, columns)
    invariant @are_carried(@carries[..nth], pass + 1, columns, truth)

    prove truth[pass + 1].obeys(carry.start, :start(carry.register))
      and @suits(carry.start, :start(carry.register))
    columns[carry.start][pass + 1] = columns[carry.end][pass]
  }
}

simd fn Kernel.run_update(
  self,
  update: Update,
  count: Count,
  edit memory: Memory,
  edit columns: Table,
  truth: Truth,
) {
  proved require @is_truth(truth) and @can_step(0, memory, columns, truth) and @update == update
  claim @has_stepped(count, memory, old columns, columns, truth)

  // The arms differ once they're inlined. Counting in memory is the usual update, so it gets a loop
  // in which the operator is a constant, and isn't chosen again in each pass.
  match update.operator {
    :add => @update_with(:add, update, count, edit memory, edit columns, truth)
    else => @update_with(update.operator, update, count, edit memory, edit columns, truth)
  }
}

inline fn Kernel.update_with(
  self,
  operator: Operator,
  update: Update,
  count: Count,
  edit memory: Memory,
  edit columns: Table,
  truth: Truth,
) {
  proved require @is_truth(truth) and @can_step(0, memory, columns, truth)
  proved require @update == update and operator == update.operator
  claim @has_stepped(count, memory, old columns, columns, truth)

  Update { address, loaded, operand, stored, .. } = update
  for pass in 0..count {
    proof @update_is_right(update, truth[pass])
    at = columns[address][pass]
    value = read_word(memory, at)
    changed = operator.apply(value, columns[operand][pass])
    if at < memory_words { memory[at] = changed }
    (columns[loaded][pass], columns[stored][pass]) = (value, changed)
  }
}

simd fn look_up<n>(lookups: [Lookup; n], count: Count, edit cache: Cache, edit columns: Table) {
  proved require n <= token.max_accesses and cache.is_sound() and cache.writers < 1 << 61
  claim never panics
  claim cache.is_sound()
  claim every id in 0..max_nodes {
    lookups.any(lookup => lookup.to == id) or columns[id] == (old columns)[id]
  }

  var writers: Writer = cache.writers
  for pass in 0..count {
    invariant cache.has_seen_only(writers)
      and writers <= old cache.writers + token.max_accesses * pass

    start = writers
    for at in 0..n {
      Lookup { to, address, is_store } = lookups[at]
      if Address.of(columns[address][pass]) is some(valid) {
        columns[to][pass] = cache.look_up(valid, is_store, start, edit writers)
      }
    }
  }

  cache.writers = writers
}
