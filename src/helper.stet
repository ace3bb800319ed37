// Finds the birth time of a file or folder that can't be opened, and whether it's mounted. That
// takes the statx system call on a name, which std doesn't offer, so helper.c makes it, in a
// sandbox that can't write.
import grants
import runtime
import system
import tasks
import unix { Metadata }

pub data Birth { device: Int, inode: Int, seconds: Int, subsecond_nanos: u32 }

pub port Statx {
  // Follows no link below `top`. It's none if the file has gone, or the disk keeps no birth times.
  // A grant's own path arrives as text, which is no use if it isn't UTF-8.
  birth_of(grant: grants.Readable, top: [u8], below: [u8]) readonly within 5s -> Birth?
  is_mounted(grant: grants.Readable, top: [u8], below: [u8]) readonly within 5s -> Bool
}

// A helper that keeps failing would slow the walk to a crawl, so after this many it's left alone.
const max_failures_in_a_row = 3

// What Stet's runtime opens for a first call. Four stay open, which leaves enough for the save.
const descriptors_to_connect = 6

// The helper, for one walk. Whatever becomes of it, a question only goes unanswered.
pub type Helper { is_connected: Bool = false, failures_in_a_row: Size = 0 }

data NoAnswer {}

pub fn Helper.new() -> Helper { Helper {} }

// Returns nanoseconds since 1970, provided that the path still leads to `file`.
pub fn Helper.birth_of(edit self, top: Path, below: [u8], file: Metadata) -> Int? {
  top_name = system.raw_name_bytes(top.display())
  birth = try @ask(() => {
    :ok(answer) = Statx.birth_of(grants.readable(top), top_name, below) else fail NoAnswer {}
    answer
  })

  if birth.device != file.device or birth.inode != file.inode { return none }
  Int.of(i128(birth.seconds) * 1_000_000_000 + i128(birth.subsecond_nanos))
}

// It's false if that can't be found out.
pub fn Helper.is_mounted(edit self, top: Path, below: [u8]) -> Bool {
  top_name = system.raw_name_bytes(top.display())
  is_mounted = @ask<Bool>(() => {
    :ok(answer) = Statx.is_mounted(grants.readable(top), top_name, below) else fail NoAnswer {}
    answer
  })

  is_mounted else false
}

// A foreign call panics if its process dies or can't be reached, so each one is isolated.
fn Helper.ask<T: Copy + Owned>(edit self, question: concurrent fn() -> T? fails NoAnswer) -> T? {
  if @failures_in_a_row >= max_failures_in_a_row { return none }
  if not @is_connected and is_short_of_descriptors() { return none }

  answer = tasks.isolated(f: question) catch _ {
    self = Helper { failures_in_a_row: @failures_in_a_row + 1 }
    return none
  }

  self = Helper { is_connected: true }
  answer
}

// Even an isolated panic is printed, and a failed try may keep a descriptor that the save needs.
fn is_short_of_descriptors() -> Bool {
  (some(limit), some(open)) =
    (runtime.read(:handles), runtime.read(:handles_open)) else return false
  limit - open < descriptors_to_connect
}
