// Turns assembly text into instructions. Each part of a line is optional:
//
//   label: mnemonic operand, operand  ; comment
import ./bytecode { Instruction, Opcode, Register }

pub data Mistake { line_number: Int, problem: Problem }

pub type Problem =
  | unknown_mnemonic(Text)
  | wrong_operands(Opcode)
  | bad_register(Text)
  | bad_number(Text)
  | bad_label(Text)
  | repeated_label(Text)
  | unknown_label(Text)

pub Mistake is Shown {
  fn text(self) -> Text { "line {@line_number}: {describe(@problem)}" }
}

fn describe(problem: Problem) -> Text {
  // Whatever the file holds, its mistake is short enough to read.
  claim result.size <= 200

  match problem {
    :unknown_mnemonic(word) => "there's no instruction {quoted(word)}"
    :wrong_operands(opcode) => "expected '{opcode.mnemonic} {opcode.form.syntax}'"
    :bad_register(word) => "{quoted(word)} isn't a register from r0 to r15"
    :bad_number(word) => "{quoted(word)} isn't a number that fits in 32 bits"
    :bad_label(word) => "the label {quoted(word)} isn't made of letters, digits and underscores"
    :repeated_label(word) => "the label {quoted(word)} is already defined"
    :unknown_label(word) => "there's no label {quoted(word)}"
  }
}

const max_quoted_bytes = 60

fn quoted(word: Str) -> Text {
  if word.size <= max_quoted_bytes {
    "'{word}'"
  } else {
    "'{word.first_bytes(max_quoted_bytes)}'..."
  }
}

// The index of the instruction that each label stands before.
type Labels = Map<Text, u32>

pub fn assemble(source: Str) -> List<Instruction> {
  // A branch may name a later label, so all the labels are found first.
  var labels = Labels(), statements = List<(Int, Str)>()
  for index, line in source.lines() {
    line_number = index + 1
    (label, statement) = split_line(line)
    if label is some(name) {
      define(edit labels, name, u32(statements.size)) catch problem {
        fail Mistake { line_number, problem }
      }
    }

    if not statement.is_empty() { statements.push((line_number, statement)) }
  }

  statements.map(((line_number, statement)) => {
    parse_statement(statement, labels) catch problem { fail Mistake { line_number, problem } }
  })
}

// Returns a line's label and its statement, without the comment.
fn split_line(line: Str) -> (Str?, Str) {
  (code, _) = line.cut(';')
  match code.cut(':') {
    (label, some(statement)) => (label.trim(), statement.trim())
    (statement, none) => (none, statement.trim())
  }
}

fn define(edit labels: Labels, name: Str, index: u32) fails Problem {
  is_name = not name.is_empty() and name.bytes.all(c => c.is_letter() or c.is_digit() or c == '_')
  if not is_name { fail :bad_label(name) }
  if labels.has(name) { fail :repeated_label(name) }
  labels[name] = index
}

const blanks = ascii_set(" \t")

fn parse_statement(statement: Str, labels: Labels) -> Instruction fails Problem {
  claim if succeeds { result.is_well_formed() }

  end = statement.find_in(blanks) else statement.size
  mnemonic = statement[..end]
  opcode = Opcode.all.first_where(known => known.mnemonic == mnemonic)
    else fail :unknown_mnemonic(mnemonic)
  operands = statement[end..].split(',').map(operand => operand.trim())

  match (opcode.form, operands[..]) {
    (:answer, [a]) => Instruction { opcode, a: register(a) }
    (:constant, [d, n]) => Instruction { opcode, d: register(d), number: number(n) }
    (:arithmetic, [d, a, b]) if b.starts_with("r") => {
      Instruction { opcode, d: register(d), a: register(a), b: register(b) }
    }
    (:arithmetic | :load, [d, a, n]) => {
      Instruction { opcode, d: register(d), a: register(a), number: number(n) }
    }
    (:store, [b, a, n]) => Instruction { opcode, b: register(b), a: register(a), number: number(n) }
    (:branch, [a, b, label]) => {
      Instruction { opcode, a: register(a), b: register(b), number: target(label, labels) }
    }
    (:jump, [label]) => Instruction { opcode, number: target(label, labels) }
    else => fail :wrong_operands(opcode)
  }
}

fn register(word: Str) -> Register fails Problem {
  digits = word.strip_prefix("r") else fail :bad_register(word)
  index = digits.parse_digits(10) else fail :bad_register(word)
  Register.of(index) else fail :bad_register(word)
}

// A negative number is stored in two's complement.
fn number(word: Str) -> u32 fails Problem {
  parsed = if word.strip_prefix("0x") is some(hex) { hex.parse_digits(16) } else { word.to_int() }
  if parsed is some(n) and -(1 << 31) <= n < 1 << 32 { return u32.wrap(n) }
  fail :bad_number(word)
}

fn target(label: Str, labels: Labels) -> u32 fails Problem {
  labels.get(label) else fail :unknown_label(label)
}
