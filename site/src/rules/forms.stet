// What the forms let her ask for.
import ./cluster { Cluster }
import ./fleet
import ./model { Resources }

// The most that a workload may ask for each copy. It's a little more than any machine has.
pub const largest_size = Resources { cpu: 14, memory: 56 }

// How many copies a new workload may start with. More can be added later.
pub const max_first_copies = 9

// A longer name wouldn't fit on its band.
const max_name_size = 10

pub fn name_problem(cluster: Cluster, name: Str) -> Text? {
  if name.is_empty() { return "Give it a name." }
  if not name.bytes.all(byte => byte is 'a'..='z' | '0'..='9' | '-') {
    return "Use only the letters a to z, digits and hyphens."
  }

  if name.size > max_name_size { return "Use at most {max_name_size} characters." }
  if not fleet.copies_of(cluster, name).is_empty() { return "That name is taken." }
  none
}
