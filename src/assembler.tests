test "each form, with labels, comments and blank lines" {
  program = assemble("""
    ; A comment: with a colon.
    top: set r1, 0xFF
      add\tr2,r1 , r15  ; Another.

      sub r2, r2, -1
      load r3, r2, 4
      store r3, r2, 5
      blt r1, r2, end
      jump top
    end:
      halt r3
    """)

  expect program == [
    Instruction { opcode: :set, d: 1, number: 255 },
    Instruction { opcode: :add, d: 2, a: 1, b: 15 },
    Instruction { opcode: :subtract, d: 2, a: 2, number: 0xFFFF_FFFF },
    Instruction { opcode: :load, d: 3, a: 2, number: 4 },
    Instruction { opcode: :store, b: 3, a: 2, number: 5 },
    Instruction { opcode: :branch_if_less, a: 1, b: 2, number: 7 },
    Instruction { opcode: :jump, number: 0 },
    Instruction { opcode: :halt, a: 3 },
  ]
  expect bytecode.decode(bytecode.encode(program)) == program
}

test "the ends of a number's range" {
  expect number("4294967295") == 0xFFFF_FFFF and number("-2147483648") == 0x8000_0000
  expect number(each("4294967296", "-2147483649", "0x100000000", "0x", "")) fails :bad_number(_)
}

fn complaint(source: Str) -> Text {
  _ = assemble(source) catch mistake { return "{mistake}" }
  "accepted"
}

test complaint {
  "\nfly r1"     => "line 2: there's no instruction 'fly'"
  "add r1, r2"   => "line 1: expected 'add rD, rA, rB or NUMBER'"
  "halt r16"     => "line 1: 'r16' isn't a register from r0 to r15"
  "set r1, one"  => "line 1: 'one' isn't a number that fits in 32 bits"
  "a b: halt r0" => "line 1: the label 'a b' isn't made of letters, digits and underscores"
  "a:\na:"       => "line 2: the label 'a' is already defined"
  "jump nowhere" => "line 1: there's no label 'nowhere'"
}
