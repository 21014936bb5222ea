// Each word is a cycle's two backlogs, with a dash for a thread that isn't eligible. Returns the
// first letter of each cycle's winner.
fn winners(policy: Policy, cycles: Str) -> Text {
  var arbiter = Arbiter(policy), letters = ""
  for word in cycles.words() {
    winner = arbiter.choose(bid(word[0]), bid(word[1]))
    letters.add(if winner is some(thread) { thread.name[..1] } else { "-" })
  }

  letters
}

fn bid(digit: u8) -> Bid {
  Bid { is_eligible: digit != '-', backlog: digit.to_digit(10) else 0 }
}

test winners {
  :turns, "90 90 09 09"                   => "ubub"
  :turns, "1- 1- 11 -- 11 -1 11"          => "uub-ubu"
  :priority, "90 90 -0 -- 9-"             => "uub-u"
  :fewest_waiting, "12 21 9- -9 --"       => "ubub-"
  :fewest_waiting, "00 33 11 22"          => "ubub"
  :fewest_waiting, "11 21 -1 -- 11 12 11" => "ubb-buu"
}
