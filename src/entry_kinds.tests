// A helper for testing a rule that holds for an entry of any kind: that it marks an observation,
// that it can be excluded, or that it keeps ROOT from being empty.
import file_details
import io

// Runs the test once for each kind of entry that the fake disk can make. None has any bytes.
pub fn make_each_kind_of_entry(path: Path) {
  match each(Kind.all) {
    :file => io.save(path, "")
    :folder => file_details.make_folder(path, 0o755)
    :link_to_folder => file_details.make_symlink(".", path)
    :dangling_link => file_details.make_symlink("nowhere", path)
    :pipe => file_details.make_pipe(path, 0o600)
  }
}

type Kind = file | folder | link_to_folder | dangling_link | pipe
