// Reads a node's log as one stream of bytes, whatever files it's spread over. Files are told apart
// by their inodes, since their names change under us.
import io
import ./log_files { LogFile }

const chunk_size = 64 << 10

pub type Progress =
  | read(List<u8>)
  | caught_up  // There's nothing more to read for now.
  | unsettled  // The files are being rotated, so ask again shortly.
  | moved_on   // It has gone on to another file, so ask again.
  | replaced   // The same, but the old file is gone, and so would be any that came between.

// Ways that the stream is known to be broken.
pub table Break | message: Str {
  outrun        | "a file was rotated away before it was read, so lines may be missing"
  late_write    | "a rotated file was written to after the next one, so the order is unknown"
}

type Reading { file: io.File, identity: io.Stat, offset: Size = 0 }

pub type Follower {
  folder: Path,
  node: Text,
  current: Reading? = none,
  previous: Reading? = none,
  // A removed file's inode may be reused at once, so these include the size and the time.
  finished: List<io.Stat> = [],
}

pub fn Follower.new(take folder: Path, node: Str) -> Follower { Follower { folder, node } }

pub fn Follower.poll(edit self) -> Progress {
  if @previous is some(previous) and previous.file.size() > previous.offset {
    fail Break.late_write
  }

  edit current = @current else return @open_oldest()
  bytes = current.peek()
  if bytes.is_empty() { return @move_to_next_file() }
  current.accept(bytes)
  :read(bytes)
}

fn Follower.open_oldest(edit self) -> Progress {
  unread = @list_unread() else return :unsettled
  oldest = unread.first() else return :caught_up
  @current = @open(oldest) else return :unsettled
  :moved_on
}

fn Follower.move_to_next_file(edit self) -> Progress {
  current = @current else panic("a file is being read")
  live = io.stat("{@folder}/{log_files.live_name(@node)}")
  if live is some(stat) and stat.is_same_file(current.identity) { return :caught_up }

  unread = @list_unread() else return :unsettled
  position = unread.find_where(file => file.stat.is_same_file(current.identity))
  newer = if position is some(index) { unread[index + 1..] } else { unread[..] }

  // A node may go on writing to a renamed file. It's done with it once it has written to a newer
  // one, so the last look at the old file has to come after the listing.
  if newer.all(file => file.stat.size == 0) { return :caught_up }
  next = @open(newer[0]) else return :unsettled
  if not current.peek().is_empty() { return :moved_on }
  if position is none and not newer[0].is_live() { fail Break.outrun }

  @finished.push(current.file.stat())
  @previous = replace(edit @current, next)
  if position is none { :replaced } else { :moved_on }
}

// Returns the files that are newer than all the finished ones, oldest first.
fn Follower.list_unread(self) -> List<LogFile>? {
  var files = try log_files.list(@folder, @node)
  last_finished = files.find_last_where(file => {
    @finished.has(file.stat) or (@previous is some(last) and last.identity.is_same_file(file.stat))
  })

  if last_finished is some(index) { files.remove_range(0, index + 1) }
  files
}

fn Follower.open(self, listed: LogFile) -> Reading? {
  Reading { file: try listed.open(@folder), identity: listed.stat }
}

// Returns the next bytes, without moving past them.
fn Reading.peek(self) -> List<u8> {
  var bytes = List.filled((@file.size() - @offset).clamp(0, chunk_size), u8(0))
  bytes.truncate(@file.read_at(@offset, edit bytes))
  bytes
}

fn Reading.accept(edit self, bytes: [u8]) { @offset += bytes.size }
