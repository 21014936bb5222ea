// A program's tokens, in order, with long runs of the same token stored once.
import ./token { Token }

// Runs are looked for in groups of this many tokens, so a shorter one isn't noticed.
const group_size = 32

// Some tokens, after which the last of them comes `repeats` more times.
pub data Stretch { tokens: List<Token> = [], repeats: Int = 0 }

// The part of a trace that has been made, and that someone has yet to read. Stretches are numbered
// from the start of the program.
pub type Trace {
  stretches: Deque<Frozen<Stretch>> = Deque(),
  pub readonly first: Int = 0,
  pub readonly bytes: Int = 0,
}

pub fn Trace.new() -> Trace { Trace {} }

pub fn Trace.end(self) -> Int { @first + @stretches.size }

pub fn Trace.get(self, number: Int) -> read Stretch? { @stretches.get(number - @first)?.value }

// Shares the stretches from `first` to at least `last`, and more while they fit in `max_bytes`.
pub fn Trace.part(self, first: Int, last: Int, max_bytes: Int) -> Trace {
  var part = Trace { first }
  while (part.end() <= last or part.bytes < max_bytes)
      and @stretches.get(part.end() - @first) is some(stretch) {
    part.bytes += stretch.bytes()
    part.stretches.push_back(stretch)
  }

  part
}

pub fn Trace.extend(edit self, take stretches: List<Stretch>) {
  for stretch in take stretches {
    @bytes += stretch.bytes()
    @stretches.push_back(Frozen.of(stretch))
  }
}

pub fn Trace.forget_before(edit self, number: Int) {
  while @first < number and @stretches.pop_front() is some(stretch) {
    @bytes -= stretch.bytes()
    @first += 1
  }
}

fn Stretch.bytes(self) -> Int { 64 + 4 * @tokens.size }

// Adds tokens to the end of a list of stretches.
pub fn append(edit stretches: List<Stretch>, tokens: [Token]) {
  var at = 0
  while at < tokens.size {
    if edit stretches.last() is some(last) and last.repeats > 0 {
      more = run_size(tokens[at..], last.final_token())
      last.repeats += more
      at += more
      if at == tokens.size { return }
    }

    if (stretches.last()?.repeats else 1) > 0 { stretches.push(Stretch {}) }
    edit open = stretches[stretches.size - 1]
    run_start = find_run(tokens[at..]) else {
      open.tokens.extend(tokens[at..])
      return
    }

    open.tokens.extend(tokens[at..at + run_start + 1])
    open.repeats = 1
    at += run_start + 2
  }
}

pub fn Stretch.final_token(self) -> Token { @tokens[@tokens.size - 1] }

fn run_size(tokens: [Token], token: Token) -> Size {
  tokens.find_where(other => other != token) else tokens.size
}

// Returns the start of the first run that covers a whole group.
fn find_run(tokens: [Token]) -> Int? {
  for start in 0..tokens.size - group_size + 1 by group_size {
    first = tokens[start]
    if run_size(tokens[start..start + group_size], first) == group_size {
      return (tokens[..start].find_last_where(other => other != first) else -1) + 1
    }
  }

  none
}
