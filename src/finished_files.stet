// The files of a log that need no more reading.
import io
import ./contents { Contents, Digest }
import ./log_files { Log, LogFile }
import ./reading { Reading }

// A file that was finished since the last listing is taken to be NODE.log.1. So a file with its
// lines and a higher number is that one shifted along, while another NODE.log.1 is a new copy of
// the log.
const assumed_age = 1

// `cp a.log a.log.1` keeps that file's inode, and a removed file's may be reused at once. So a file
// only stays finished while its size and its time stay the same too.
type Entry {
  stat: io.Stat,
  digest: Digest?,
  // Its number when the files were last listed, if it was among them.
  age: Int? = assumed_age,
}

pub type FinishedFiles { entries: List<Entry> = [] }

pub fn FinishedFiles.new() -> FinishedFiles { FinishedFiles {} }

// For a file that's empty, or was passed over.
pub fn FinishedFiles.add(edit self, stat: io.Stat) {
  digest = if stat.size == 0 { some(Contents.new().digest()) } else { none }
  if not @has(stat) { @entries.push(Entry { stat, digest }) }
}

pub fn FinishedFiles.add_read(edit self, file: Reading) {
  stat = file.seen else panic("it has been read")
  @entries.push(Entry { stat, digest: file.contents.digest() })
}

pub fn FinishedFiles.has(self, stat: io.Stat) -> Bool { @entries.any(entry => entry.stat == stat) }

// Where the last finished file is in a listing. Empty ones don't count, since a node may still be
// writing to a file before them.
pub fn FinishedFiles.find_last(self, files: [LogFile]) -> Size? {
  files.find_last_where(file => file.stat.size > 0 and @has(file.stat))
}

// The files of a listing that come after it.
pub fn FinishedFiles.skip(self, files: [LogFile]) -> List<LogFile> {
  if @find_last(files) is some(index) { files[index + 1..] } else { files }
}

// If a file holds just what a finished one did that's no longer in the listing, then it's that
// file, touched or copied. So it takes that one's place, and this returns true.
pub fn FinishedFiles.recognize(edit self, log: Log, file: LogFile, listing: [LogFile]) -> Bool {
  if not @entries.any(entry => entry.may_have_become(file, listing)) { return false }
  digest = digest_of(log, file) else return false
  edit found = @entries.last_where(entry => {
    entry.digest == digest and entry.may_have_become(file, listing)
  }) else return false

  found.stat = file.stat
  true
}

fn Entry.may_have_become(self, file: LogFile, listing: [LogFile]) -> Bool {
  @stat.size == file.stat.size and not listing.any(listed => listed.stat == @stat)
}

// A rotation may copy each old file to the next number. Returns how many of these changed files
// there are up to the last such copy. A file with the same lines could also be a new one, so
// `needs_proof` only counts a copy whose original has been written over.
pub fn FinishedFiles.count_shifted(
  self,
  log: Log,
  changed: [LogFile],
  listing: [LogFile],
  needs_proof: Bool,
) -> Size {
  last = changed.find_last_where(file => {
    originals = @entries.filter(entry => {
      file.stat.size > 0
        and entry.age is some(age)
        and age < file.age
        and entry.may_have_become(file, listing)
        and (not needs_proof
          or listing.any(newer => newer.age < file.age and newer.stat.is_same_file(entry.stat)))
    })

    not originals.is_empty()
      and digest_of(log, file) is some(digest)
      and originals.any(entry => entry.digest == digest)
  })

  if last is some(index) { index + 1 } else { 0 }
}

pub fn FinishedFiles.note_ages(edit self, listing: [LogFile]) {
  for edit entry in @entries {
    entry.age = listing.first_where(file => file.stat == entry.stat)?.age
  }
}

// Returns none if the file has moved since it was listed.
fn digest_of(log: Log, file: LogFile) -> Digest? {
  Contents.of(try log.open(file), file.stat.size).digest()
}
