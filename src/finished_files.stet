// The files of a log that need no more reading.
import io
import ./contents { Contents, Digest }
import ./log_files { LogFile }

// `cp a.log a.log.1` keeps that file's inode, and a removed file's may be reused at once. So a file
// only stays finished while its size and its time stay the same too.
type Entry { stat: io.Stat, digest: Digest? }

pub type FinishedFiles { entries: List<Entry> = [] }

pub fn FinishedFiles.new() -> FinishedFiles { FinishedFiles {} }

// A file that was passed over without being read has no digest.
pub fn FinishedFiles.add(edit self, stat: io.Stat, digest: Digest? = none) {
  if not @has(stat) { @entries.push(Entry { stat, digest }) }
}

pub fn FinishedFiles.has(self, stat: io.Stat) -> Bool { @entries.any(entry => entry.stat == stat) }

// Where the last finished file is in a listing. Empty ones don't count, since a node may still be
// writing to a file before them.
pub fn FinishedFiles.find_last(self, files: [LogFile]) -> Size? {
  files.find_last_where(file => file.stat.size > 0 and @has(file.stat))
}

// The files of a listing that come after it.
pub fn FinishedFiles.skip(self, files: [LogFile]) -> List<LogFile> {
  if @find_last(files) is some(index) { files[index + 1..] } else { files }
}

// If a file holds just what a finished one did that's no longer in the listing, then it's that
// file, touched or copied. So it takes that one's place, and this returns true.
pub fn FinishedFiles.recognize(edit self, folder: Path, file: LogFile, listing: [LogFile]) -> Bool {
  if not @entries.any(entry => entry.may_have_become(file, listing)) { return false }
  opened = file.open(folder) else return false
  digest = Contents.of(opened, file.stat.size).digest()
  edit found = @entries.last_where(entry => {
    entry.digest == digest and entry.may_have_become(file, listing)
  }) else return false

  found.stat = file.stat
  true
}

fn Entry.may_have_become(self, file: LogFile, listing: [LogFile]) -> Bool {
  @stat.size == file.stat.size and not listing.any(listed => listed.stat == @stat)
}
