// Decides when to say what the watcher is waiting for. Most waits end in a moment, as the next
// line is written, and those aren't worth a message.
import ./cluster { Problem }
import ./witness { Witness }

const patience = 1s

pub type Wait = loose_end(Problem) | uncertain(Witness) | more_logs(reason: Text)

type Entry { wait: Wait, since: MonotonicTime, is_told: Bool = false }

pub type Reminders { entries: List<Entry> = [] }

pub fn Reminders.new() -> Reminders { Reminders {} }

// Takes the waits that are going on now, and returns each of them once, when it has lasted.
pub fn Reminders.due(edit self, waits: [Wait], now: MonotonicTime) -> List<Wait> {
  @entries.retain(entry => waits.has(entry.wait))
  for wait in waits {
    if not @entries.any(entry => entry.wait == wait) { @entries.push(Entry { wait, since: now }) }
  }

  var due = List<Wait>()
  for edit entry in @entries {
    if not entry.is_told and now - entry.since >= patience {
      entry.is_told = true
      due.push(entry.wait)
    }
  }

  due
}
