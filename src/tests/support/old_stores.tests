// Stores that earlier releases saved. Each has a folder in old_stores/, laid out as it was on disk.
import server/scenarios
import ../../main { with_tool }

pub type Release =
  // For `codes`. A and B read 0010 on B1.
  | first_release
  // For `two_codes`. GOOD read them, and BAD read D1 as 1111. So did KILLED, whose run was killed
  // after `saved D1`. The logs' padding has been cut short.
  | second_release
  // For `codes`. On B1, A read its code and later 0010, and B read 1111. The log's padding has been
  // cut short.
  | before_retests

const saved_files = embed "old_stores/"

// Runs the scene with that release's store as `s`.
pub fn with_old_store(release: Release, scene: fn()) {
  with_tool(() => {
    for (path, contents) in saved_files {
      name = path.strip_prefix("{release.name}/") else continue
      scenarios.write_file("s/{name}", contents)
    }

    scene()
  })
}
