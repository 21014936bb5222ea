import random
import ./bytecode { Instruction }
import ./samples { program, random_loop, random_tangle }

fn plans(code: [Instruction]) -> List<Kernel> {
  List.filled_by(code.size, head => head).filter_map(head => plan(try dataflow.of_loop(code, head)))
}

// A failed check costs only time, so nothing else would notice one.
test "every plan passes its check, and so do its inductions" {
  set_time_limit(120s)
  var count = 0
  for seed in 0..400 {
    var rng = random.new(u64(seed))
    for kernel in plans(
      if seed % 4 == 0 { random_loop(edit rng, 9) } else { random_tangle(edit rng) }
    ) {
      expect kernel.is_sound()
      var guest = Guest {}, columns = Columns()
      for register in 1..8 {
        guest.registers[register] = u32(rng.below(1 << rng.below(33)))
      }

      total = kernel.run(edit guest, edit columns, 2 * passes, _ => {})

      // It only stops early at a pass that leaves.
      expect total == 2 * passes or columns.all[kernel.graph.leaves][total % passes] != 0
      count += 1
    }
  }

  expect count > 1000
}

test "a plan that leaves out some work, or does it out of order, is refused" {
  source = "top: add r1, r1, 1 / and r2, r1, 7 / load r3, r2, 0 / mul r4, r4, r3 / add r4, r4, 1 /"
    + "store r4, r2, 1 / xor r5, r3, 9 / add r6, r6, r5 / jump top"
  var kernel = copy plans(program(source))[0]
  expect kernel.is_sound()
  match each(0..9) {
    0 => _ = kernel.uniform.pop()
    1 => kernel.early.reverse()
    2 => kernel.late.clear()
    3 => kernel.steps.swap(0, 1)
    4 => _ = kernel.steps.pop()
    5 => kernel.carries.clear()
    6 => kernel.inductions.clear()
    7 => kernel.folds.push(kernel.folds[0])
    else => _ = kernel.results.pop()
  }

  expect not kernel.is_sound()
}
