// Waits for the logs to change. Notifications only make the watcher prompt: it also looks every so
// often, because there are none for a network disk, or for a file that has been removed.
import file_watch { TreeWatch }
import io
import tasks
import ./log_files

const longest_wait = 250ms

// With no names, it waits for a change to any node's log.
pub type Changes { names: List<Text>, watch: TreeWatch? }

// This works without notifications if the system has none to spare.
pub fn Changes.new(folder: Path, names: [Text]) -> Changes {
  watch = file_watch.watch_tree_filtered(folder, [], (path, is_folder) => {
    is_folder or not is_log(path, names)
  }) catch io.Error { reason: :too_many, .. } {
    return Changes { names, watch: none }
  }

  Changes { names, watch }
}

fn is_log(path: [u8], names: [Text]) -> Bool {
  file_name = path.utf8() else return false
  if names.is_empty() { return not log_files.nodes_of(file_name).is_empty() }
  names.any(name => log_files.age_of(file_name, name) is not none)
}

// Returns when a log may have changed, or the task is canceled.
pub fn Changes.wait(edit self) {
  edit watch = @watch else {
    _ = tasks.sleep(longest_wait)
    return
  }

  // A watch ends with its folder. The followers report whatever matters about that.
  _ = tasks.limit_waits(longest_wait, () => {
    watch.next_skipping((path, is_folder) => is_folder or not is_log(path, @names))
  }) catch io.Error(_) {
    @watch = none
    none
  }
}
