// A plan or a quote as it's put to her: the command that takes it up, and the warning beside it.
import ./cluster { Cluster }
import ./commands { Command }
import ./forecasts

// `evictions` has the copies that the scheduler would only evict if she took it up.
pub data Offer { command: Command, evictions: List<Text> }

// `preview` is the cluster as it would be once the command's moves were made.
pub fn Offer.new(command: Command, cluster: Cluster, preview: Cluster) -> Offer {
  Offer { command, evictions: forecasts.warning(cluster, preview) }
}
