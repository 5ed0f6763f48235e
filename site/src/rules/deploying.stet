// What the page checks before a workload is deployed.
import ./cluster { Cluster }
import ./fleet

// A longer name wouldn't fit on its band.
const max_name_size = 10

pub fn name_problem(cluster: Cluster, name: Str) -> Text? {
  if name.is_empty() { return "Give it a name." }
  if not name.bytes.all(byte => byte is 'a'..='z' | '0'..='9' | '-') {
    return "Use only the letters a to z, digits and hyphens."
  }

  if name.size > max_name_size { return "Use at most {max_name_size} characters." }
  if not fleet.copies_of(cluster, name).is_empty() { return "That name is taken." }
  none
}
