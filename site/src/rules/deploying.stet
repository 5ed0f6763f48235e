// What the page checks, and foresees, before a workload is deployed.
import ./cluster { Cluster }
import ./commands
import ./fleet
import ./model { Workload }
import ./simulation { Simulation }

// A longer name wouldn't fit on its band.
const max_name_size = 10

pub data Forecast { started: Int, evicted: Int }

pub fn name_problem(cluster: Cluster, name: Str) -> Text? {
  if name.is_empty() { return "Give it a name." }
  if not name.bytes.all(byte => byte is 'a'..='z' | '0'..='9' | '-') {
    return "Use only the letters a to z, digits and hyphens."
  }

  if name.size > max_name_size { return "Use at most {max_name_size} characters." }
  if not fleet.copies_of(cluster, name).is_empty() { return "That name is taken." }
  none
}

// Plays a deployment out. Leaks are left as they are. The scheduler may have other work in hand,
// and the evictions that it would make anyway don't count.
pub fn forecast(cluster: Cluster, workload: Workload, copies: Int) -> Forecast {
  var trial = Simulation { cluster }
  commands.apply(edit trial, :deploy(workload, copies))
  left_alone = simulation.play_out(cluster)
  deployed = simulation.play_out(trial.cluster)

  Forecast {
    started: fleet.copies_of(trial.cluster, workload.name)
      .count(replica => deployed.running.has(replica.name)),
    evicted: cluster.replicas.count(
      (name, _) => deployed.evicted.has(name) and not left_alone.evicted.has(name)
    ),
  }
}
