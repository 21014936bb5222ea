// Draws the core with a line for each cycle.
import ./core { Activity, Config, Core }
import ./waiting_queue { Queue }

const legend = "U urgent, b background, _ reserved and empty, . free"
const cycle_column = 9
const narrowest_column = 5

// Runs the core, and prints `count` cycles from the cycle `from`, or fewer if both jobs finish.
pub fn draw<E>(edit core: Core, config: Config, from: Int, count: Int, print: fn([u8]) fails E) {
  print("{legend}\n\n")
  print(line(config, "cycle", "issue", "fetch", "queue"))
  while not core.is_idle() {
    Activity { issued, fetched } = core.tick()
    if core.cycles() < from { continue }

    issue = slots(issued, config.issue_width)
    fetch = slots(fetched, config.fetch_width)
    print(line(config, "{core.cycles()}", issue, fetch, entries(core.queue)))
    if core.cycles() - from + 1 == count { return }
  }

  print("Both jobs had ended by cycle {core.cycles()}.\n")
}

fn line(config: Config, cycle: Str, issue: Str, fetch: Str, queue: Str) -> Text {
  issue_cell = issue.pad_end(max(config.issue_width, narrowest_column))
  fetch_cell = fetch.pad_end(max(config.fetch_width, narrowest_column))
  "{cycle.pad_start(cycle_column)}  {issue_cell}  {fetch_cell}  {queue}\n"
}

fn slots(used: [u8; 2], width: Size) -> Text {
  ("U".repeat(used[0]) + "b".repeat(used[1])).pad_end(width, '.')
}

// The urgent thread fills the queue from the left, and the background thread from the right.
fn entries(queue: Queue) -> Text {
  left = "U".repeat(queue.backlogs[0]).pad_end(queue.limits.reserved[0], '_')
  right = "b".repeat(queue.backlogs[1]).pad_start(queue.limits.reserved[1], '_')
  left.pad_end(queue.limits.size - right.size, '.') + right
}
