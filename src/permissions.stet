// Decides who may read and write a new labels file.

// Returns the mode for a new file in a folder of this mode, given whether the file has the folder's
// owner and its group.
pub fn new_file_mode(folder: Int, same_owner: Bool, same_group: Bool) -> Int {
  require 0 <= folder <= 0o7777
  claim if same_owner and same_group { result == (folder & 0o666) }

  // Those who can read and write the folder through its group can do so to the file, even the one
  // who made it.
  claim if same_group and (folder & 0o060) == 0o060 {
    (result & 0o060) == 0o060 and (same_owner or (result & 0o600) == 0o600)
  }

  // Outsiders get just what the folder gives them, even if they're in the file's group.
  claim (result & 0o007) == (folder & 0o006)
  claim if not same_group { ((result >> 3) & 0o007) == (folder & 0o006) }

  others = folder & 0o6
  members = (folder >> 3) & 0o6
  owner = ((folder >> 6) & 0o6) | (if same_owner { 0 } else { members })
  group = if same_group { members } else { others }
  (owner << 6) | (group << 3) | others
}
