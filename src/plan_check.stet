// Checks that a kernel computes each node after its inputs, and leaves nothing out. The proof of
// `Kernel.run` relies on this, and not on how the kernel was planned.
part of kernel

// How a node gets its column. Those of one stage are right before the next stage begins. The token
// isn't part of the proof, so a node that's only for the token counts as having no column.
table Role  | stage: Int {
  uniform   | 0
  induction | 1
  early     | 1
  carry     | 2
  step      | 2
  late      | 3
  store     | 4
  for_token | 4
  unused    | 4
}

pub fn Kernel.is_sound(self) -> Bool {
  @has_sound_nodes() and @has_sound_lists() and @has_sound_steps() and @has_sound_registers()
}

fn Kernel.has_sound_nodes(self) -> Bool {
  nodes = @graph.nodes
  nodes.size <= max_nodes
    and (every id, node in nodes { node.follows_its_inputs(id) and @suits(id, node) })
    and (every id in nodes.size..max_nodes { @roles[id] is :unused })
    and @is_ready(@graph.leaves, 1)
}

fn Kernel.is_ready(self, id: Id, stage: Int) -> Bool { @roles[id].stage <= stage }

fn Kernel.suits(self, id: Int, node: Node) -> Bool {
  require 0 <= id < max_nodes

  role = @roles[id]
  if role is :unused | :for_token { return node is not :store(_, _) }
  is_computed = role is :uniform | :early | :step | :late
  match node {
    :constant(_) => role is :uniform
    :start(register) if role is :uniform => @graph.ends[register] == id
    :start(register) => role is :induction | :carry and @is_ready(@graph.ends[register], role.stage)
    :binary(_, a, b) => is_computed and @is_ready(a, role.stage) and @is_ready(b, role.stage)
    :select(mask, a, b) => is_computed
      and @is_ready(mask, role.stage)
      and @is_ready(a, role.stage)
      and @is_ready(b, role.stage)
    :load(address) =>
      (role is :step or (role is :early and not @has_store())) and @is_ready(address, role.stage)
    :store(address, value) => role is :store and @is_ready(address, 2) and @is_ready(value, 2)
    :lookup(_, _, _) => false
  }
}

fn Kernel.has_store(self) -> Bool { @graph.nodes.any(node => node is :store(_, _)) }

// Each node is in the list for its role.
fn Kernel.has_sound_lists(self) -> Bool {
  is_rising(@uniform)
    and is_rising(@early)
    and is_rising(@late)
    and (@uniform.all(id => @roles[id] is :uniform))
    and (@early.all(id => @roles[id] is :early))
    and (@late.all(id => @roles[id] is :late | :for_token and @has_vector_form(id)))
    and (@inductions.all(carry => @is_carry(carry, :induction)))
    and (@carries.all(carry => @is_carry(carry, :carry)))
    and (@lookups.all(lookup => @roles[lookup.to] is :for_token))
    and (every id in 0..max_nodes { @is_listed(u8(id)) })
}

fn Kernel.has_vector_form(self, id: Id) -> Bool {
  @graph.nodes.get(id) is some(node) and node is not :store(_, _) | :lookup(_, _, _)
}

fn is_rising(ids: [Id]) -> Bool {
  every later in 0..ids.size {
    every earlier in 0..later { ids[earlier] < ids[later] }
  }
}

fn Kernel.is_carry(self, carry: Carry, role: Role) -> Bool {
  @roles[carry.start] == role
    and @is_start(carry.start, carry.register)
    and @graph.ends[carry.register] == carry.end
}

fn Kernel.is_start(self, id: Id, register: Register) -> Bool {
  @graph.nodes.get(id) == :start(register)
}

fn Kernel.is_listed(self, id: Id) -> Bool {
  match @roles[id] {
    :uniform => @uniform.has(id)
    :early => @early.has(id)
    :late => @late.has(id)
    :induction => @inductions.any(carry => carry.start == id)
    :carry => @carries.any(carry => carry.start == id)
    :step | :store | :for_token | :unused => true
  }
}

// The steps are in the order of their nodes, and skip none.
fn Kernel.has_sound_steps(self) -> Bool {
  (@steps.all(step => {
    @is_step(step.to)
      and @graph.nodes.get(step.to) is some(node)
      and step_for(step.to, node) == step
  }))
    and (every nth in 0..@steps.size + 1 { @skips_no_step_before(nth) })
    and (@update is none or (@carries.is_empty() and @update == as_update(@steps)))
}

fn Kernel.is_step(self, id: Int) -> Bool { @roles.get(id) is some(:step | :store) }

// The node of a step, or after the last step, the end of the graph.
fn Kernel.step_id(self, nth: Int) -> Int {
  if @steps.get(nth) is some(step) { Int(step.to) } else { @graph.nodes.size }
}

fn Kernel.skips_no_step_before(self, nth: Size) -> Bool {
  first = if nth == 0 { 0 } else { @step_id(nth - 1) + 1 }
  first <= @step_id(nth) and every id in first..@step_id(nth) { not @is_step(id) }
}

// Each register is left alone by a pass, or is folded into once, or is a result.
fn Kernel.has_sound_registers(self) -> Bool {
  (every register in 0..register_count { @is_accounted_for(u8(register)) })
    and (@results.all(register => @is_ready(@graph.ends[register], 3)))
    and (@folds.all(fold => @is_fold(fold)))
    and (every later, fold in @folds {
      every earlier in 0..later { @folds[earlier].register != fold.register }
    })
}

fn Kernel.is_accounted_for(self, register: Register) -> Bool {
  end = @graph.ends[register]
  if register == 0 { return @graph.nodes.get(end) == :constant(0) }
  @is_start(end, register)
    or @folds.any(fold => fold.register == register)
    or @results.has(register)
}

fn Kernel.is_fold(self, fold: Fold) -> Bool {
  Fold { register, how, term } = fold
  @is_ready(term, 3) and match (how, @graph.nodes.get(@graph.ends[register])) {
    (:add, some(:binary(:add, a, b))) | (:bit_xor, some(:binary(:bit_xor, a, b))) =>
      (a == term and @is_start(b, register)) or (b == term and @is_start(a, register))
    (:replace(mask, is_set), some(:select(selector, a, b))) => {
      (chosen, kept) = if is_set { (a, b) } else { (b, a) }
      mask == selector and @is_ready(mask, 3) and chosen == term and @is_start(kept, register)
    }
    else => false
  }
}
