test "the format, worked by hand" {
  program = [
    Instruction { opcode: :add, d: 1, a: 2, b: 15, number: 0x0102_0304 },
    Instruction { opcode: :halt, a: 1 },
  ]
  bytes: List<u8> = [0xFF, 'S', 'M', 'T', 2, 1, 2, 15, 4, 3, 2, 1, 0, 0, 1, 0, 0, 0, 0, 0]
  expect encode(program) == bytes
  expect decode(bytes) == program
}

test "the opcodes keep their numbers" {
  expect Opcode.all.map(opcode => opcode.mnemonic).join(" ")
    == "halt set add sub mul div and or xor shl shr load store beq bne blt jump"
}

test "decoding undoes encoding, unless an unused field is set" (instructions: List<Instruction>) {
  program = instructions.filter(instruction => instruction.is_well_formed())
  expect decode(encode(program)) == program
  if program != instructions {
    expect decode(encode(instructions)) fails :bad_instruction(_)
  }
}

fn decode_body(body: [u8]) -> List<Instruction> { decode(concat([magic, body])) }

test "a failure says where the damage is" {
  expect decode("halt r0") fails :no_magic
  expect decode_body([0; 9]) fails :truncated(12)

  // There's no such opcode.
  expect decode_body([17, 0, 0, 0, 0, 0, 0, 0]) fails :bad_instruction(4)
  expect decode_body([2, 16, 0, 0, 0, 0, 0, 0]) fails :bad_instruction(4)  // There's no r16.
  expect decode_body([0, 1, 0, 0, 0, 0, 0, 0]) fails :bad_instruction(4)   // A halt writes nothing.
}
