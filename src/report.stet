// The wording and the figures that the commands' reports share.
import ./core { Config }
import ./experiment { Share }
import ./machine { Fault }

pub fn fault_text(fault: Fault) -> Text {
  match fault {
    :division_by_zero => "it divided by zero"
    :bad_address(address) => "the address {address} is outside its memory"
    :no_instruction => "that's past the end of its program"
  }
}

pub fn hardware_line(config: Config) -> Text {
  "Core: fetch width {config.fetch_width}, issue width {config.issue_width}, "
    + "queue {config.limits.size}, miss penalty {config.miss_penalty}"
}

// A job that issued nothing has no speed to compare.
pub fn share_slowdown(share: Share, cycles: Int) -> F64? {
  if share.issued == 0 { none } else { ratio(cycles, share.cycles_alone) }
}

pub fn factor_text(factor: F64?) -> Text { factor.map(known => "{known.to_fixed(2)}x") else "-" }

pub fn cycles_text(cycles: Int, is_cut_off: Bool) -> Text {
  count = cycles.with_commas()
  if is_cut_off { "over {count}" } else { count }
}

pub fn ratio(part: Int, whole: Int) -> F64 { F64(part) / F64(whole) }
