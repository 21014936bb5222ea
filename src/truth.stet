// The terms in which a kernel's run is proved. The *truth* is the passes of a batch and the one
// after, as the graph gives them one at a time. Stage by stage, the columns come to hold its
// values.
part of kernel

type Truth = ProofOnly<List<Pass>>

// If the Machine gets to the loop's head with the earlier guest, it gets there with the later one.
pub spec fn Kernel.stays_on_course(self, before: Guest, after: Guest) -> Bool {
  every program: List<Instruction> {
    every head: Int {
      if @is_for(program, head) and is_at(program, before.registers, before.memory.value, head) {
        is_at(program, after.registers, after.memory.value, head)
      }
    }
  }
}

pub spec fn Kernel.is_for(self, program: [Instruction], head: Int) -> Bool {
  is_loop_of(@graph, program, head)
}

spec fn Kernel.is_truth(self, truth: [Pass]) -> Bool {
  @is_sound() and truth.size == passes + 1 and is_run(@graph, truth)
}

spec fn starts_from(pass: Pass, guest: Guest) -> Bool {
  pass.registers == guest.registers and pass.memories[0] == guest.memory.value
}

// Whether the columns of this stage and the earlier ones are right for the first `count` passes.
spec fn Kernel.are_true(self, columns: Table, truth: [Pass], stage: Int, count: Int) -> Bool {
  require 0 <= count <= passes < truth.size

  every id in 0..max_nodes {
    every n in 0..count {
      if @roles[id].stage <= stage { columns[id][n] == truth[n].values[id] }
    }
  }
}

// Whether a column is what its node makes of the other columns.
spec fn is_computed(node: Node, guest: Guest, columns: Table, id: Id) -> Bool {
  every n in 0..passes { columns[id][n] == computed(node, guest, columns, n) }
}

spec fn computed(node: Node, guest: Guest, columns: [Column], n: Int) -> u32 {
  require 0 <= n < passes and node.follows_its_inputs(columns.size)

  match node {
    :constant(number) => number
    :start(register) => guest.registers[register]
    :binary(operator, a, b) => operator.apply(columns[a][n], columns[b][n])
    :select(mask, a, b) => if columns[mask][n] != 0 { columns[a][n] } else { columns[b][n] }
    :load(address) => guest.memory.get(columns[address][n]) else 0
    :store(_, _) | :lookup(_, _, _) => 0
  }
}

spec fn Kernel.has_computed(self, role: Role, guest: Guest, columns: Table) -> Bool {
  every id, node in @graph.nodes {
    if id < max_nodes and @roles[id] == role { is_computed(node, guest, columns, u8(id)) }
  }
}

// Whether the columns of this stage and the earlier ones were left alone.
spec fn Kernel.keeps(self, stage: Int, before: Table, after: Table) -> Bool {
  every id in 0..max_nodes {
    if @roles[id].stage <= stage { after[id] == before[id] }
  }
}

proof fn Kernel.register_is_fixed(self, truth: [Pass], register: Register, n: Int) {
  require @is_truth(truth), 0 <= n <= passes, @is_start(@graph.ends[register], register)
  claim truth[n].registers[register] == truth[0].registers[register]

  if n > 0 { @register_is_fixed(truth, register, n - 1) }
}

proof fn Kernel.memory_is_fixed(self, truth: [Pass], n: Int, id: Int) {
  require @is_truth(truth), 0 <= n <= passes, 0 <= id <= @graph.nodes.size, not @has_store()
  decreases n
  claim truth[n].memories[id] == truth[0].memories[0]

  if n > 0 { @memory_is_fixed(truth, n - 1, @graph.nodes.size) }
}

spec fn has_carried(carry: Carry, guest: Guest, columns: Table) -> Bool {
  columns[carry.start][0] == guest.registers[carry.register]
    and every n in 1..passes { columns[carry.start][n] == columns[carry.end][n - 1] }
}

spec fn Kernel.is_stage_one_done(self, guest: Guest, columns: Table) -> Bool {
  @has_computed(:uniform, guest, columns)
    and @has_computed(:early, guest, columns)
    and every carry in @inductions { has_carried(carry, guest, columns) }
}

proof fn Kernel.early_is_true(self, guest: Guest, columns: Table, truth: [Pass], n: Int, id: Id) {
  require @is_truth(truth), starts_from(truth[0], guest), @is_stage_one_done(guest, columns)
  require 0 <= n < passes, @is_ready(id, 1)
  decreases (n, id)
  claim columns[id][n] == truth[n].values[id]

  node = @graph.nodes[id]
  prove @suits(id, node) and node.follows_its_inputs(id) and truth[n].obeys(id, node)
  if @roles[id] is not :induction { prove columns[id][n] == computed(node, guest, columns, n) }
  if node is :start(register) {
    if @roles[id] is :uniform {
      @register_is_fixed(truth, register, n)
    } else {
      prove @is_listed(id)
      if n > 0 {
        @early_is_true(guest, columns, truth, n - 1, @graph.ends[register])
      }
    }
  }

  if node is :binary(_, a, b) {
    @early_is_true(guest, columns, truth, n, a)
    @early_is_true(guest, columns, truth, n, b)
  }

  if node is :select(mask, a, b) {
    @early_is_true(guest, columns, truth, n, mask)
    @early_is_true(guest, columns, truth, n, a)
    @early_is_true(guest, columns, truth, n, b)
  }

  if node is :load(address) {
    @early_is_true(guest, columns, truth, n, address)
    @memory_is_fixed(truth, n, id)
  }
}

proof fn Kernel.late_is_true(
  self,
  guest: Guest,
  columns: Table,
  truth: [Pass],
  count: Int,
  n: Int,
  id: Id,
) {
  require @is_truth(truth), 0 <= n < count <= passes, @is_ready(id, 3)
  require @are_true(columns, truth, 2, count), @has_computed(:late, guest, columns)
  decreases id
  claim columns[id][n] == truth[n].values[id]

  if @roles[id] is not :late { return }
  node = @graph.nodes[id]
  prove @suits(id, node) and node.follows_its_inputs(id) and truth[n].obeys(id, node)
  if node is :binary(_, a, b) {
    @late_is_true(guest, columns, truth, count, n, a)
    @late_is_true(guest, columns, truth, count, n, b)
  }

  if node is :select(mask, a, b) {
    @late_is_true(guest, columns, truth, count, n, mask)
    @late_is_true(guest, columns, truth, count, n, a)
    @late_is_true(guest, columns, truth, count, n, b)
  }
}

proof fn Kernel.early_are_true(self, guest: Guest, columns: Table, truth: [Pass]) {
  require @is_truth(truth), starts_from(truth[0], guest), @is_stage_one_done(guest, columns)
  claim @are_true(columns, truth, 1, passes)

  prove every id in 0..max_nodes {
    every n in 0..passes {
      if @roles[id].stage <= 1 { columns[id][n] == truth[n].values[id] }
    }
  } by {
    @early_is_true(guest, columns, truth, n, u8(id))
  }
}

proof fn Kernel.late_are_true(self, guest: Guest, columns: Table, truth: [Pass], count: Count) {
  require @is_truth(truth),
    @are_true(columns, truth, 2, count),
    @has_computed(:late, guest, columns)
  claim @are_true(columns, truth, 3, count)

  prove every id in 0..max_nodes {
    every n in 0..count {
      if @roles[id].stage <= 3 { columns[id][n] == truth[n].values[id] }
    }
  } by {
    @late_is_true(guest, columns, truth, count, n, u8(id))
  }
}

spec fn Kernel.are_carried(self, carries: [Carry], n: Int, columns: Table, truth: [Pass]) -> Bool {
  require 0 <= n < passes < truth.size

  every carry in carries { columns[carry.start][n] == truth[n].values[carry.start] }
}

// Whether all is ready for the steps of a pass.
spec fn Kernel.can_step(self, n: Int, memory: Memory, columns: Table, truth: [Pass]) -> Bool {
  require 0 <= n < passes < truth.size

  memory == truth[n].memories[0]
    and @are_true(columns, truth, 1, passes)
    and @are_carried(@carries, n, columns, truth)
}

spec fn Kernel.has_stepped(
  self,
  count: Int,
  memory: Memory,
  before: Table,
  after: Table,
  truth: [Pass],
) -> Bool {
  require 0 <= count <= passes < truth.size

  memory == truth[count].memories[0]
    and @keeps(1, before, after)
    and @are_true(after, truth, 2, count)
}

// Whether a pass's columns are right, as far as the steps before this node.
spec fn Kernel.is_true_before(self, next: Int, n: Int, columns: Table, truth: [Pass]) -> Bool {
  require 0 <= n < passes < truth.size

  every id in 0..max_nodes {
    is_done = @roles[id].stage <= 2 and (@roles[id] is not :step or id < next)
    if is_done { columns[id][n] == truth[n].values[id] }
  }
}

spec fn differ_only_in(pass: Int, before: Table, after: Table) -> Bool {
  every id in 0..max_nodes {
    every n in 0..passes { n == pass or after[id][n] == before[id][n] }
  }
}

spec fn Step.value(self, memory: Memory, columns: Table, n: Int) -> u32 {
  require 0 <= n < passes

  (a, b) = (columns[@a][n], columns[@b][n])
  if Operator.all.get(Int(@action)) is some(operator) { return operator.apply(a, b) }
  if @action is :load { memory.get(a) else 0 } else if columns[@c][n] != 0 { a } else { b }
}

spec fn Step.memory_after(self, memory: Memory, columns: Table, n: Int) -> Memory {
  require 0 <= n < passes

  if @action is :store { meaning.stored(memory, columns[@a][n], columns[@b][n]) } else { memory }
}

proof fn Kernel.skips_no_store(self, nth: Int, pass: Pass) {
  require @is_sound(), pass.fits(@graph.nodes), 0 <= nth <= @steps.size

  spec first = if nth == 0 { 0 } else { @step_id(nth - 1) + 1 }
  claim first <= @step_id(nth) <= @graph.nodes.size
    and pass.memories[@step_id(nth)] == pass.memories[first]
  claim every id in first..@step_id(nth) { not @is_step(id) }

  prove @skips_no_step_before(nth)
}

proof fn Kernel.step_is_right(self, nth: Int, n: Int, columns: Table, truth: [Pass]) {
  require @is_truth(truth), 0 <= nth < @steps.size, 0 <= n < passes
  require @is_true_before(@step_id(nth), n, columns, truth)

  spec (step, pass) = (@steps[nth], truth[n])
  claim @roles[step.to] == if step.action is :store { Role.store } else { Role.step }
  claim pass.memories[step.to + 1] == step.memory_after(pass.memories[step.to], columns, n)
  claim step.action is :store
    or pass.values[step.to] == step.value(pass.memories[step.to], columns, n)

  node = @graph.nodes[step.to]
  prove step_for(step.to, node) == step and @is_step(step.to)
  prove @suits(step.to, node) and node.follows_its_inputs(step.to) and pass.obeys(step.to, node)
}

proof fn Kernel.update_is_right(self, update: Update, pass: Pass) {
  require @is_sound(), pass.fits(@graph.nodes), @update == update

  spec (values, memory) = (pass.values, pass.memories[0])
  claim @is_ready(update.address, 1)
    and @is_ready(update.operand, 1)
    and update.loaded != update.stored
  claim every id in 0..max_nodes {
    (@roles[id].stage == 2) == (id == update.loaded or id == update.stored)
  }

  claim values[update.loaded] == (memory.get(values[update.address]) else 0)
  claim values[update.stored]
    == update.operator.apply(values[update.loaded], values[update.operand])
  claim pass.last_memory(@graph.nodes)
    == meaning.stored(memory, values[update.address], values[update.stored])

  @skips_no_store(0, pass)
  @skips_no_store(1, pass)
  @skips_no_store(2, pass)
  @skips_no_store(3, pass)
  (nodes, last) = (@graph.nodes, @steps[2].to)
  prove nodes[update.loaded] == :load(update.address)
  prove nodes[update.stored] == :binary(update.operator, update.loaded, update.operand)
  prove nodes[last] == :store(update.address, update.stored)
  prove every id in [update.loaded, update.stored, last] {
    @suits(id, nodes[id]) and nodes[id].follows_its_inputs(id) and pass.obeys(id, nodes[id])
  }

  prove every id in 0..max_nodes { @roles[id] is not :carry } by { prove @is_listed(u8(id)) }
}

// Whether each pass folds its term into the register.
spec fn Fold.follows(self, truth: [Pass], columns: Table, count: Count) -> Bool {
  require truth.size > count

  every n in 0..count {
    (before, term) = (truth[n].registers[@register], columns[@term][n])
    truth[n + 1].registers[@register] == match @how {
      :add => before +% term
      :bit_xor => before ^ term
      :replace(mask, is_set) => if (columns[mask][n] != 0) == is_set { term } else { before }
    }
  }
}

proof fn Kernel.fold_is_right(self, fold: Fold, columns: Table, truth: [Pass], count: Count) {
  require @is_truth(truth), @are_true(columns, truth, 3, count), @is_fold(fold)
  claim fold.follows(truth, columns, count)

  end = @graph.ends[fold.register]
  prove every n in 0..count {
    truth[n].obeys(end, @graph.nodes[end])
      and truth[n + 1].registers[fold.register] == truth[n].values[end]
  }

  prove every n in 0..count {
    every id: Id {
      if @is_start(id, fold.register) { truth[n].values[id] == truth[n].registers[fold.register] }
    }
  }
}

proof fn Kernel.other_registers_are_fixed(self, truth: [Pass], register: Register, count: Count) {
  require @is_truth(truth)
  claim if register == 0 {
    truth[count].registers[0] == 0
  } else {
    @folds.any(fold => fold.register == register)
      or @results.has(register)
      or truth[count].registers[register] == truth[0].registers[register]
  }

  prove @is_accounted_for(register)

  if @is_start(@graph.ends[register], register) { @register_is_fixed(truth, register, count) }
  if register == 0 { prove truth[count - 1].obeys(@graph.ends[0], :constant(0)) }
}

proof fn Kernel.batch_is_right(self, before: Guest, after: Guest, truth: [Pass], count: Count) {
  require @is_truth(truth), starts_from(truth[0], before), starts_from(truth[count], after)
  require every n in 0..count { truth[n].values[@graph.leaves] == 0 }
  claim @stays_on_course(before, after)
  claim every id, node in @graph.nodes {
    if @roles[id] is :uniform and node is :start(register) {
      after.registers[register] == before.registers[register]
    }
  } by {
    prove @suits(id, node)
    if node is :start(register) { @register_is_fixed(truth, register, count) }
  }

  prove every program: List<Instruction> {
    every head: Int {
      if @is_for(program, head) and is_at(program, before.registers, before.memory.value, head) {
        is_at(program, after.registers, after.memory.value, head)
      }
    }
  } by {
    meaning.machine_follows_run(@graph, program, head, truth, count)
  }
}

proof fn Kernel.has_nothing_to_step(self, truth: [Pass], count: Count) {
  require @is_truth(truth), @steps.is_empty(), @carries.is_empty()
  claim truth[count].memories[0] == truth[0].memories[0]
  claim every id in 0..max_nodes { @roles[id].stage != 2 }

  @skips_no_store(0, truth[0])
  @memory_is_fixed(truth, count, 0)
}
