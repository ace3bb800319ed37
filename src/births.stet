// Finds the birth time of a file that can't be opened, and whether it's mounted. That takes the
// statx system call on a name, which std doesn't offer, so births.c makes it, in a sandbox that
// can't write.
import grants
import system
import unix { Metadata }

pub data Birth { device: Int, inode: Int, seconds: Int, subsecond_nanos: u32 }

pub port Births {
  // Follows no link below `top`. It's none if the file has gone, or the disk keeps no birth times.
  // A grant's own path arrives as text, which is no use if it isn't UTF-8.
  look_up(grant: grants.Readable, top: [u8], below: [u8]) readonly -> Birth?
  is_mounted(grant: grants.Readable, top: [u8], below: [u8]) readonly -> Bool
}

// Returns nanoseconds since 1970, provided that the path still leads to `file`.
pub fn time_of(top: Path, below: [u8], file: Metadata) -> Int? {
  birth = try Births.look_up(grants.readable(top), system.raw_name_bytes(top.display()), below)
  if birth.device != file.device or birth.inode != file.inode { return none }
  Int.of(i128(birth.seconds) * 1_000_000_000 + i128(birth.subsecond_nanos))
}

// It's false if that can't be found out.
pub fn is_mounted(top: Path, below: [u8]) -> Bool {
  Births.is_mounted(grants.readable(top), system.raw_name_bytes(top.display()), below)
}
