// The instruction set, and the bytes of a program.
//
// A program is the four bytes of `magic`, and then eight bytes for each instruction:
//
//   1 byte   the opcode, which is its row in the table below, counted from 0
//   3 bytes  the registers d, a and b
//   4 bytes  a number, lowest byte first
//
// A field that the opcode's form doesn't use has to be 0. Since r0 always holds 0, the core can
// then treat every instruction as one that reads a and b, and writes d.
must not panic

// No UTF-8 text starts with 0xFF, so assembly can't be mistaken for a byte program.
pub const magic: [u8; 4] = [0xFF, 'S', 'M', 'T']
pub const register_count = 16
const instruction_size = 8

pub type Register = u8 where it < register_count

// The fields that an instruction uses, and how assembly writes them.
pub table Form | has_d: Bool | has_a: Bool | has_b: Bool | has_number: Bool | syntax: Str {
  answer       | false       | true        | false       | false            | "rA"
  constant     | true        | false       | false       | true             | "rD, NUMBER"
  arithmetic   | true        | true        | true        | true             | "rD, rA, rB or NUMBER"
  load         | true        | true        | false       | true             | "rD, rA, NUMBER"
  store        | false       | true        | true        | true             | "rB, rA, NUMBER"
  branch       | false       | true        | true        | true             | "rA, rB, LABEL"
  jump         | false       | false       | false       | true             | "LABEL"
}

// The order of the rows is part of the format. A latency is the cycles from issue to result.
pub table Opcode    | mnemonic: Str | form: Form  | latency: u8 {
  halt              | "halt"        | :answer     | 1
  set               | "set"         | :constant   | 1
  add               | "add"         | :arithmetic | 1
  subtract          | "sub"         | :arithmetic | 1
  multiply          | "mul"         | :arithmetic | 3
  divide            | "div"         | :arithmetic | 20
  bit_and           | "and"         | :arithmetic | 1
  bit_or            | "or"          | :arithmetic | 1
  bit_xor           | "xor"         | :arithmetic | 1
  shift_left        | "shl"         | :arithmetic | 1
  shift_right       | "shr"         | :arithmetic | 1
  load              | "load"        | :load       | 3
  store             | "store"       | :store      | 1
  branch_if_equal   | "beq"         | :branch     | 1
  branch_if_unequal | "bne"         | :branch     | 1
  branch_if_less    | "blt"         | :branch     | 1
  jump              | "jump"        | :jump       | 1
}

pub data Instruction {
  opcode: Opcode,
  d: Register = 0,
  a: Register = 0,
  b: Register = 0,
  number: u32 = 0,
}

// A case's number is the offset of the instruction, in bytes.
pub type Damaged = no_magic | truncated(Size) | bad_instruction(Size)

pub Damaged is Shown {
  fn text(self) -> Text {
    match self {
      :no_magic => "it doesn't start as a byte program does"
      :truncated(offset) => "the instruction at byte {offset} is incomplete"
      :bad_instruction(offset) => "the instruction at byte {offset} isn't valid"
    }
  }
}

pub fn Instruction.is_well_formed(self) -> Bool {
  form = @opcode.form
  (form.has_d or @d == 0)
    and (form.has_a or @a == 0)
    and (form.has_b or @b == 0)
    and (form.has_number or @number == 0)
}

pub fn encode(program: [Instruction]) -> List<u8> {
  var bytes = copy magic[..]
  for instruction in program {
    bytes.extend([u8(Int(instruction.opcode)), instruction.d, instruction.a, instruction.b])
    bytes.put_le32(instruction.number)
  }

  bytes
}

pub fn decode(bytes: [u8]) -> List<Instruction> fails Damaged {
  claim if succeeds {
    every instruction in result { instruction.is_well_formed() }
  }

  if not bytes.starts_with(magic) { fail :no_magic }

  var program = List<Instruction>()
  for offset in magic.size..bytes.size by instruction_size {
    word = bytes.slice(offset, offset + instruction_size) else fail :truncated(offset)
    program.push(decode_instruction(word) else fail :bad_instruction(offset))
  }

  program
}

fn decode_instruction(word: [u8]) -> Instruction? {
  [opcode, d, a, b, ..] = word else return none
  instruction = Instruction {
    opcode: try Opcode.all.get(opcode),
    d: try Register.of(d),
    a: try Register.of(a),
    b: try Register.of(b),
    number: try word.le32(4),
  }

  if instruction.is_well_formed() { instruction } else { none }
}
