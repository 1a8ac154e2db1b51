// Waits for the logs to change. Notifications only make the watcher prompt: it also looks every so
// often, because there are none for a network disk, or for a file that has been removed.
import file_watch { TreeWatch }
import io
import tasks
import ./log_files

const longest_wait = 250ms

pub type Watched = any_log | logs_of(nodes: List<Text>)

pub type Changes { watched: Watched, watch: TreeWatch? }

// This works without notifications if the system has none to spare.
pub fn Changes.new(folder: Path, watched: Watched) -> Changes {
  watch = file_watch.watch_tree_filtered(folder, [], (path, is_folder) => {
    is_folder or not watched.covers(path)
  }) catch io.Error { reason: :too_many, .. } {
    return Changes { watched, watch: none }
  }

  Changes { watched, watch }
}

fn Watched.covers(self, path: [u8]) -> Bool {
  file_name = path.utf8() else return false
  match self {
    :any_log => not log_files.nodes_of(file_name).is_empty()
    :logs_of(nodes) => nodes.any(node => log_files.age_of(file_name, node) is not none)
  }
}

// Returns when a log may have changed, or the task is canceled.
pub fn Changes.wait(edit self) {
  edit watch = @watch else {
    _ = tasks.sleep(longest_wait)
    return
  }

  // A watch ends with its folder. The followers report whatever matters about that.
  _ = tasks.limit_waits(longest_wait, () => {
    watch.next_skipping((path, is_folder) => is_folder or not @watched.covers(path))
  }) catch io.Error(_) {
    @watch = none
    none
  }
}
