// Running the program, and getting its result.
import unix
import server/scenarios { CommandResult, HostProcess, run_command, start_command, wait }
import ../../main { with_files }
import ./samples { led_at, start_leader }

pub const two_leaders = "--forbid role=leader&role=leader"
pub const two_leaders_in_folder = "{two_leaders} logs"
const two_leaders_of_pair = "{two_leaders} logs a b"
pub const two_leaders_of_three = "{two_leaders} logs a b c"

pub fn check(arguments: Str) -> CommandResult { run_command("--once {arguments}") }

pub fn check_pair() -> CommandResult { check(two_leaders_of_pair) }

pub fn watch_pair() -> HostProcess { start_command(two_leaders_of_pair) }

pub fn outcome(process: HostProcess) -> CommandResult {
  exit_code = process.wait_for_exit(10s) else panic("it's still running")
  CommandResult { exit_code, stdout: process.stdout(), stderr: process.stderr() }
}

pub fn stop_if_running(process: HostProcess, signal: unix.SignalKind = :int) -> CommandResult {
  if process.exit_code() is none { process.signal(signal) }
  outcome(process)
}

pub fn stopped(process: HostProcess) -> CommandResult {
  expect process.exit_code() is none
  process.signal(:int)
  outcome(process)
}

// Lets the watcher read a leading a and this log of b's, and stops it after the steps.
pub fn with_watcher(b: Str, steps: fn(), check_result: fn(CommandResult)) {
  with_files([("a.log", start_leader), ("b.log", b)], () => {
    process = watch_pair()
    wait(1s)
    steps()
    check_result(stop_if_running(process, :term))
  })
}

pub fn expect_led_at(line_number: Int, result: CommandResult) {
  expect result == CommandResult { exit_code: 1, stdout: led_at(line_number) }
}
