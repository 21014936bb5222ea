// Runs a kernel.
part of kernel

// Room for the columns, which all kernels can share.
pub type Columns { all: Box<Table> = Box.of([[0; passes]; 256]) }

pub fn Columns.new() -> Columns { Columns {} }

// Executes passes from the loop's head, until there have been about `max_passes` or the next would
// leave the loop. Gives their tokens to `emit`, and returns how many there were.
pub fn Kernel.run(
  self,
  edit guest: Guest,
  edit columns: Columns,
  max_passes: Int,
  emit: fn([Token]),
) -> Int {
  compute(@graph.nodes, @uniform, guest, edit columns.all)
  (at_zero, at_one) = (@values_if_carried(0, guest), @values_if_carried(1, guest))
  leaps = @inductions.map(carry => {
    stride = Affine { scale: at_one[carry.end] -% at_zero[carry.end], offset: at_zero[carry.end] }
    start_induction(edit columns.all[carry.start], guest.registers[carry.register], stride)
  })

  var total = 0
  loop {
    count = @run_batch(edit guest, edit columns.all)
    emit(columns.all[@graph.token][..count])
    total += count
    if count < passes or total >= max_passes { return total }
    for at, carry in @inductions { advance_induction(edit columns.all[carry.start], leaps[at]) }
  }
}

data Affine { scale: u32, offset: u32 }

inline fn Affine.apply(self, value: u32) -> u32 { value *% @scale +% @offset }

// Evaluates the affine nodes, as if each register that changes started with the same value.
fn Kernel.values_if_carried(self, value: u32, guest: Guest) -> List<u32> {
  var values = List<u32>()
  for id, node in @graph.nodes {
    values.push(match node {
      :constant(number) => number
      :start(register) => if @graph.ends[register] == id {
        guest.registers[register]
      } else {
        value
      }
      :binary(operator, a, b) => operator.apply(values[a], values[b])
      :select(mask, a, b) => if values[mask] != 0 { values[a] } else { values[b] }
      :load(_) | :store(_, _) | :lookup(_, _, _) => 0
    })
  }

  values
}

// Returns how many passes stayed in the loop. Only those take effect.
fn Kernel.run_batch(self, edit guest: Guest, edit columns: Table) -> Int {
  compute(@graph.nodes, @early, guest, edit columns)
  count = passes_before_leaving(columns[@graph.leaves])
  if count == 0 or not @inductions.all(carry => is_carried(carry, guest, columns)) { return 0 }

  for carry in @carries { columns[carry.start][0] = guest.registers[carry.register] }
  if @update is some(update) {
    update.run(count, edit guest.memory, edit columns)
  } else if not (@steps.is_empty() and @carries.is_empty()) {
    interpret(@steps, @carries, count, edit guest.memory, edit columns)
  }

  match @lookups[..] {
    [] => {}
    [a] => look_up([a], count, edit guest.cache, edit columns)
    [a, b] => look_up([a, b], count, edit guest.cache, edit columns)
    [a, b, c, ..] => look_up([a, b, c], count, edit guest.cache, edit columns)
  }

  compute(@graph.nodes, @late, guest, edit columns)

  for fold in @folds {
    fold.apply(edit guest.registers[fold.register], columns, count)
  }

  for register in @results {
    guest.registers[register] = columns[@graph.ends[register]][count - 1]
  }

  count
}

// Fills the column, and returns what a whole batch of passes does to the register.
fn start_induction(edit column: Column, first: u32, stride: Affine) -> Affine {
  column[0] = first
  var leap = stride, filled = 1
  while filled < passes {
    for at in 0..filled { column[filled + at] = leap.apply(column[at]) }
    (leap, filled) =
      (Affine { scale: leap.scale *% leap.scale, offset: leap.apply(leap.offset) }, filled * 2)
  }

  leap
}

// Whether each pass starts with what the last one ended with. This stands in for a proof that an
// induction's column was filled rightly.
simd fn is_carried(carry: Carry, guest: Guest, columns: Table) -> Bool {
  (starts, ends) = (columns[carry.start], columns[carry.end])
  starts[0] == guest.registers[carry.register] and starts[1..] == ends[..passes - 1]
}

simd fn advance_induction(edit column: Column, leap: Affine) {
  for edit value in column { value = leap.apply(value) }
}

simd fn compute(nodes: [Node], ids: [Id], guest: Guest, edit columns: Table) {
  for id in ids {
    compute_column(nodes[id], guest, columns[..id], edit columns[id])
  }
}

inline fn compute_column(node: Node, guest: Guest, earlier: [Column], edit out: Column) {
  match node {
    :constant(number) => out.fill(number)
    :start(register) => out.fill(guest.registers[register])
    :binary(operator, a, b) => {
      (left, right) = (earlier[a], earlier[b])
      match operator {
        :add => combine(:add, left, right, edit out)
        :subtract => combine(:subtract, left, right, edit out)
        :multiply => combine(:multiply, left, right, edit out)
        :bit_and => combine(:bit_and, left, right, edit out)
        :bit_or => combine(:bit_or, left, right, edit out)
        :bit_xor => combine(:bit_xor, left, right, edit out)
        :shift_left => combine(:shift_left, left, right, edit out)
        :shift_right => combine(:shift_right, left, right, edit out)
        :equal => combine(:equal, left, right, edit out)
        :less => combine(:less, left, right, edit out)
      }
    }
    :select(mask, a, b) => {
      (masks, left, right) = (earlier[mask], earlier[a], earlier[b])
      for at in 0..passes { out[at] = selected(masks[at], left[at], right[at]) }
    }
    :load(address) => {
      addresses = earlier[address]
      for at in 0..passes { out[at] = read_word(guest.memory, addresses[at]) }
    }
    :store(_, _) | :lookup(_, _, _) => panic("this node has no vector form")
  }
}

inline fn combine(operator: Operator, left: Column, right: Column, edit out: Column) {
  for at in 0..passes { out[at] = operator.apply(left[at], right[at]) }
}

inline fn selected(mask: u32, a: u32, b: u32) -> u32 {
  if mask != 0 { a } else { b }
}

inline fn read_word(memory: [u32; memory_words], address: u32) -> u32 {
  if address < memory_words { memory[address] } else { 0 }
}

simd fn passes_before_leaving(leaves: Column) -> Int {
  var any = u32(0)
  for mask in leaves { any |= mask }
  if any == 0 { passes } else { leaves.find_where(mask => mask != 0) else passes }
}

simd fn Fold.apply(self, edit register: u32, columns: Table, count: Count) {
  terms = columns[@term][..count]
  var value = register
  match @how {
    :add => for term in terms { value +%= term }
    :bit_xor => for term in terms { value ^= term }
    :replace(mask, is_set) => {
      last = columns[mask][..count].find_last_where(bits => (bits != 0) == is_set)
      if last is some(pass) { value = terms[pass] }
    }
  }

  register = value
}

type Count = Int where 1 <= it <= passes

simd fn interpret(
  steps: [Step],
  carries: [Carry],
  count: Count,
  edit memory: [u32; memory_words],
  edit columns: Table,
) {
  for pass in 0..count {
    for step in steps {
      (a, b) = (columns[step.a][pass], columns[step.b][pass])
      match step.action {
        :add => columns[step.to][pass] = Operator.add.apply(a, b)
        :subtract => columns[step.to][pass] = Operator.subtract.apply(a, b)
        :multiply => columns[step.to][pass] = Operator.multiply.apply(a, b)
        :bit_and => columns[step.to][pass] = Operator.bit_and.apply(a, b)
        :bit_or => columns[step.to][pass] = Operator.bit_or.apply(a, b)
        :bit_xor => columns[step.to][pass] = Operator.bit_xor.apply(a, b)
        :shift_left => columns[step.to][pass] = Operator.shift_left.apply(a, b)
        :shift_right => columns[step.to][pass] = Operator.shift_right.apply(a, b)
        :equal => columns[step.to][pass] = Operator.equal.apply(a, b)
        :less => columns[step.to][pass] = Operator.less.apply(a, b)
        :select => columns[step.to][pass] = selected(columns[step.c][pass], a, b)
        :load => columns[step.to][pass] = read_word(memory, a)
        :store => if a < memory_words { memory[a] = b }
      }
    }

    if pass + 1 == passes { break }
    for carry in carries { columns[carry.start][pass + 1] = columns[carry.end][pass] }
  }
}

simd fn Update.run(self, count: Count, edit memory: [u32; memory_words], edit columns: Table) {
  match @operator {
    :add => @run_with(:add, count, edit memory, edit columns)
    else => @run_with(@operator, count, edit memory, edit columns)
  }
}

inline fn Update.run_with(
  self,
  operator: Operator,
  count: Count,
  edit memory: [u32; memory_words],
  edit columns: Table,
) {
  Update { address, loaded, operand, stored, .. } = self
  for pass in 0..count {
    at = columns[address][pass]
    value = read_word(memory, at)
    changed = operator.apply(value, columns[operand][pass])
    if at < memory_words { memory[at] = changed }
    (columns[loaded][pass], columns[stored][pass]) = (value, changed)
  }
}

simd fn look_up<n>(lookups: [Lookup; n], count: Count, edit cache: Cache, edit columns: Table) {
  var writers: Writer = cache.writers
  for pass in 0..count {
    start = writers
    for at in 0..n {
      Lookup { to, address, is_store } = lookups[at]
      if Address.of(columns[address][pass]) is some(valid) {
        columns[to][pass] = cache.look_up(valid, is_store, start, edit writers)
      }
    }
  }

  cache.writers = writers
}
