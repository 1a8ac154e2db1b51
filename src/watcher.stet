// Reads the nodes' logs, and gives the verdict.
import io
import sockets
import tasks
import ./changes { Changes, Watched }
import ./cluster { Cluster }
import ./detector { Finding }
import ./follower { Follower }
import ./follower/progress { Break, Progress, settling_time }
import ./log_files { Hole }
import ./reminders { Reminders, Wait }
import ./report { Rival }
import ./roster { Roster, Wording }
import ./rule { Rule }
import ./witness { Witness }

// Looking at this many leads takes about as long as checking the lines of one read.
const leads_per_read = 4000

pub table Verdict | exit_code: u8 {
  clear           | 0
  witnessed       | 1
  partly_checked  | 3
}

pub type Watcher {
  folder: Path,
  cluster: Cluster,
  followers: List<Follower>,
  reminders: Reminders = Reminders.new(),
  roster: Roster = :closed,
}
  claim @followers.size == @cluster.names().size

pub fn Watcher.new(folder: Path, names: [Text], rule: Rule) -> Watcher {
  // A log may appear later, but a folder that can't be read is a mistake.
  _ = io.list_names(folder)
  followers = names.map(name => Follower.new(folder, name))
  Watcher { folder, cluster: Cluster.new(rule, names), followers }
}

// Watches every log in the folder, including those that appear before `close_roster`.
pub fn Watcher.of_whole_folder(folder: Path, wording: Wording) -> Watcher {
  names = roster.in_folder(folder)
  rule = wording.rule_for_at_least(names)
  Watcher { ..Watcher.new(folder, names, rule), roster: Roster.open_with(wording, names) }
}

fn Watcher.admit_newcomers(edit self) {
  :open(wording, _) = @roster else return
  names = roster.in_folder(@folder, @cluster.names())
  if names != @cluster.names() { @grow_to(names, wording) }
}

fn Watcher.grow_to(edit self, names: [Text], wording: Wording) {
  rule = wording.rule_for_at_least(names)
  @roster = Roster.open_with(wording, names)
  var followers = names.map(name => Follower.new(@folder, name))
  for node, name in @cluster.names() {
    swap(edit @followers[node], edit followers[names.find(name) else panic("no node leaves")])
  }

  @followers = followers
  @cluster = Cluster.grown(replace(edit @cluster, Cluster.new(rule, [])), rule, names)

  // The waits go by the nodes' numbers, which have changed.
  @reminders = Reminders.new()
}

// Takes a last look for new logs, and from then on is like a watcher that was given the names.
pub fn Watcher.close_roster(edit self) {
  claim if succeeds and roster.in_folder failed _ { @cluster.has_abandoned_all() }

  @admit_newcomers() catch io.Error(error) {
    if @followers.is_empty() { fail error }

    // A node may have been missed, so the logs can give a witness but not the all clear.
    @read_to_ends()
    for node in 0..@followers.size {
      if not @cluster.is_abandoned(node) { @cluster.abandon(node, "{error}") }
    }
  }

  // With no more nodes to come, a shortfall is a mistake.
  if @roster is :open(wording, _) { _ = wording.rule_for(@cluster.names()) }
  @roster = :closed
}

// Follows the logs until none can give an earlier witness, none is left to read, or a signal comes.
pub fn Watcher.follow(edit self, signals: sockets.SignalQueue) {
  watched: Watched = if @roster.is_open() { :any_log } else { :logs_of(@cluster.names()) }
  var changes = Changes.new(@folder, watched)
  loop {
    // Without their folder, the logs go on only as far as the files that are open.
    @admit_newcomers() catch io.Error(_) {
      if @cluster.has_abandoned_all() { return }
    }

    var is_busy = false, is_unsettled = false, has_new_file = false
    for node in 0..@followers.size {
      match @read_turn(node, is_ending: false) {
        :read(_) => is_busy = true
        :moved_on | :replaced => has_new_file = true
        :unsettled => is_unsettled = true
        :caught_up => {}
      }
    }

    if has_new_file { @check_apart() }
    finding = @find()
    stalled = @cluster.stalled()
    if not @roster.could_newcomer_play(@cluster.rule()) {
      if finding is not none and not @cluster.detector.has_rival(stalled) { return }
      if @cluster.has_abandoned_all() and stalled.size == @followers.size { return }
    }

    @remind(finding, stalled)
    signal = if is_busy or has_new_file {
      signals.next(wait: 0s)
    } else if is_unsettled {
      signals.next(wait: settling_time)
    } else {
      tasks.race(() => changes.wait(), () => signals.next()).1
    }

    if signal is not none { return }
  }
}

// Reads each log to its present end, and prints the verdict on those logs. That's worth doing even
// when the witness is certain, since a reused id further on would discredit it.
pub fn Watcher.conclude(edit self) -> Verdict {
  // The all clear is given exactly when the logs have no witness, and each was read to its end and
  // checked that far.
  claim if succeeds {
    (result is :witnessed) == not @cluster.detector.is_first_so_far(none)
  }

  claim if succeeds and result is not :witnessed {
    (result is :clear) == @cluster.has_checked_all()
  }

  claim if succeeds { Watcher.read_to_ends returned _ }
  claim if succeeds {
    (result is :clear) == (io.printed() == report.all_clear.bytes)
  }

  claim before report.describe_witness(cluster, witness, _) {
    cluster.detector.is_first_so_far(witness)
  }

  // The all clear, and nothing else, comes with word of what no log sets.
  claim if succeeds and result is :clear {
    every need in @cluster.unset() { report.warn_unset(need) called }
  }

  claim if succeeds and result is not :clear { report.warn_unset never called }

  // The same goes for the keys that aren't always numbers.
  claim if succeeds and result is :clear {
    every each in @cluster.numeric_keys {
      if each.non_number is some(place) { report.warn_non_number(_, each.key, place) called }
    }
  }

  claim if succeeds and result is not :clear { report.warn_non_number never called }

  // A link may be there already, or be made while the logs are read.
  @check_apart()
  @read_to_ends()
  @check_apart()
  finding = @find()
  if not is_certain(finding) {
    for problem in @cluster.loose_ends() { report.warn_unchecked(@cluster, problem) }
  }

  if finding is some(first) {
    io.write_stdout(@describe(first.witness))
    :witnessed
  } else if not @cluster.is_fully_checked() {
    io.write_stdout(report.partly_checked)
    :partly_checked
  } else {
    for need in @cluster.unset() { report.warn_unset(need) }
    for each in @cluster.numeric_keys {
      if each.non_number is some(place) { report.warn_non_number(@cluster, each.key, place) }
    }

    io.write_stdout(report.all_clear)
    :clear
  }
}

fn Watcher.check_apart(self) { roster.check_apart(@folder, @cluster.names()) }

// The logs take turns, so that few receipts have to be held back.
fn Watcher.read_to_ends(edit self) {
  claim if succeeds {
    every node in 0..@followers.size { Watcher.read_more(_, Size(node), true) returned :caught_up }
  }

  var is_read = List.filled(@followers.size, false)
  while is_read.has(false) {
    invariant is_read.size == @followers.size and every each, is_done in is_read {
      if is_done { Watcher.read_more(_, Size(each), true) returned :caught_up }
    }

    for node in 0..@followers.size {
      if is_read[node] { continue }
      progress = @read_turn(node, is_ending: true)
      is_read[node] = progress is :caught_up
      if progress is :unsettled { _ = tasks.sleep(settling_time) }
    }

    _ = @find()
  }
}

// A node that's dead or cut off leaves ever more leads waiting, and each search looks at them all.
// So the more there are, the more is read between searches.
fn Watcher.read_turn(edit self, node: Size, is_ending: Bool) -> Progress {
  for _ in 0..@cluster.detector.lead_count() / leads_per_read {
    progress = @read_more(node, is_ending)
    if progress is not :read(_) { return progress }
  }

  @read_more(node, is_ending)
}

fn Watcher.read_more(edit self, node: Size, is_ending: Bool) -> Progress {
  claim if result is :caught_up {
    @cluster.is_abandoned(node) or Follower.poll(_, is_ending) returned :caught_up
  }

  claim after Follower.poll(_, _) returned :read(bytes) { Cluster.feed(_, node, bytes) called }
  claim if Follower.poll failed _ { @cluster.is_abandoned(node) }

  if @cluster.is_abandoned(node) { return :caught_up }
  progress = @followers[node].poll(is_ending) catch e {
    @cluster.abandon(node, match e {
      Break(reason) => reason.message
      Hole(hole) => "{hole}"
      io.Error(error) => "{error}"
    })

    return :caught_up
  }

  if progress is :read(bytes) { @cluster.feed(node, bytes) }
  if progress is :replaced { report.warn_replaced(@cluster, node) }
  progress
}

fn Watcher.find(edit self) -> Finding? {
  finding = @cluster.find(may_grow: @roster.is_open())
  for problem in @cluster.take_problems() { report.warn_unchecked(@cluster, problem) }
  finding
}

fn Watcher.describe(edit self, witness: Witness) -> Text {
  var unsure = List<Size>()
  for node, position in witness.cut {
    line = @cluster.line_at(node, position) else continue
    edit follower = @followers[node]

    // Files that can't be listed stop the reading, but are no sign of a loss before that.
    follower.look_back() catch _ {}
    if follower.is_in_doubt(line.end) { unsure.push(node) }
  }

  report.describe_witness(@cluster, witness, unsure)
}

fn is_certain(finding: Finding?) -> Bool { finding is some(found) and found.is_first() }

// What's said here depends on timing, so it stays off standard output.
fn Watcher.remind(edit self, finding: Finding?, stalled: [Size]) {
  var waits = @cluster.loose_ends().map(problem => Wait.loose_end(problem))
  if finding is some(found) { waits.push(:uncertain(found.witness)) }
  if @roster is :open(_, some(shortfall)) { waits.push(:more_logs(shortfall)) }
  for wait in @reminders.due(waits, Clock.monotonic()) {
    match wait {
      :loose_end(problem) => report.warn_waiting_at(@cluster, problem)
      :more_logs(shortfall) => report.warn_waiting_for_logs(shortfall)
      :uncertain(witness) => {
        found = finding else panic("it has a witness")
        report.warn_uncertain(@cluster, @rival_of(found, stalled))
        io.print_error(@describe(witness).trim_end())
      }
    }
  }
}

fn Watcher.rival_of(self, finding: Finding, stalled: [Size]) -> Rival {
  if not @cluster.detector.has_rival(stalled) { return :new_log }
  :more_lines(finding.awaited.filter(node => not stalled.has(node)))
}
