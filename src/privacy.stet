// Chooses a note's mode, so that it's no more open to others than the files that it quotes.
import file_details { Opened }
import io
import unix { Process }

// What a file lets its group and others do, as a mode's bits for reading and writing.
pub data Access { group: Int, mode: u16 }

// For a folder, it's what they may do with the files inside, which is nothing if they can't enter.
pub fn access_to(opened: any Opened) -> Access {
  found = file_details.metadata_of(opened)
  mode = if found.kind is :folder { (found.mode & 0o011) * 6 } else { found.mode & 0o066 }

  // With an access control list, the mode doesn't tell who's let in.
  attributes = file_details.attributes(opened) catch io.Error { reason: :unsupported, .. } { [] }
  has_list = attributes.any(name => name.starts_with("system.posix_acl"))
  Access { group: found.group, mode: if has_list { 0 } else { u16(mode) } }
}

// The group that a new file in this folder gets, or none if that depends on how the disk is
// mounted.
pub fn group_of_new_file(folder: io.Folder) -> Int? {
  found = file_details.metadata_of(folder)
  is_inherited = (found.mode & 0o2000) != 0
  if is_inherited or found.group == Process.group() { found.group } else { none }
}

// Whether someone who's in these groups, and isn't the owner, may read a file.
spec fn may_read(groups: [Int], group: Int, mode: u16) -> Bool {
  if groups.has(group) { (mode & 0o040) != 0 } else { (mode & 0o004) != 0 }
}

// Nobody can read a file of this mode and group who couldn't get past the barrier.
spec fn respects(mode: u16, group: Int?, barrier: Access) -> Bool {
  every groups: List<Int>, actual: Int {
    if (group is none or group == actual) and may_read(groups, actual, mode) {
      may_read(groups, barrier.group, barrier.mode)
    }
  }
}

// The mode for a new file of this group, which has text from behind each of the `barriers`.
pub fn mode_behind(barriers: [Access], group: Int?) -> u16 {
  claim 0o600 <= result <= 0o666
  claim every barrier in barriers { respects(result, group, barrier) }

  var mode: u16 = 0o666
  for at, barrier in barriers {
    invariant 0o600 <= mode <= 0o666
      and every done in barriers[..at] { respects(mode, group, done) }

    // If the groups differ, anyone may be in either, so both get only what both had.
    for_both = barrier.mode & (barrier.mode >> 3) & 0o006
    mode &= 0o600 | if group == barrier.group { barrier.mode } else { for_both | (for_both << 3) }
  }

  mode
}
