import ./samples { program }

fn graph(source: Str) -> Graph? { of_loop(program(source), 0) }

// Writes a node out, with its inputs in brackets.
fn Graph.show(self, id: Id) -> Text {
  inputs = @nodes[id].inputs().map(input => @show(input)).join(" ")
  match @nodes[id] {
    :constant(number) => "{number}"
    :start(register) => "r{register}"
    :binary(operator, _, _) => "{operator.name}({inputs})"
    :select(_, _, _) => "select({inputs})"
    :load(_) | :store(_, _) | :lookup(_, _, _) => "access({inputs})"
  }
}

test "a counted loop leaves when its count runs out, and always gives the same token" {
  found =
    graph("top: add r2, r2, r1 / sub r1, r1, 1 / bne r1, r0, top / jump top") else panic("no loop")
  expect found.show(found.ends[2]) == "add(r2 r1)" and found.show(found.ends[3]) == "r3"
  expect found.show(found.leaves) == "equal(subtract(r1 1) 0)"
  expect found.show(found.token) == "{0b11 << 24}"
}

test "a register is selected where two ways meet" {
  found = graph("top: blt r1, r2, side / back: jump top / side: set r3, 7 / jump back")
    else panic("no loop")
  expect found.show(found.ends[3]) == "select(less(r1 r2) 7 r3)"
  expect found.show(found.leaves) == "0"
}

test "a pass that would use a bad address leaves" {
  found = graph("top: load r1, r2, 0 / jump top") else panic("no loop")
  expect found.show(found.leaves) == "less(65535 r2)"
}

test "some code has no graph" {
  expect graph(
    each(
      "add r1, r1, 1 / halt r1",
      "top: jump top",
      "top: div r1, r1, 2 / bne r1, r0, top",
      "top: " + "load r1, r0, 0 /".repeat(4) + "jump top",
      "top: " + "add r1, r1, 1 /".repeat(200) + "bne r1, r0, top",
    )
  ) is none
}
