import ./commands { Command }
import ./plans
import ./quotes
import ./samples { crowded_cluster, stopped_while_settling }
import ./simulation { Simulation }

// The command for each plan and quote that's on offer, and the cluster that its preview shows.
fn offers(cluster: Cluster) -> List<(Command, Cluster)> {
  stuck = scheduler.stuck(cluster)
  var found = List<(Command, Cluster)>()
  for replica in stuck {
    moves = plans.propose(cluster, replica.name) else continue
    found.push(
      (:make_room(replica.name), plans.rehearse(cluster, moves) else panic("it was offered"))
    )
  }

  if quotes.offer(cluster, stuck) is some(quote) {
    found.push((:accept(quote), quotes.preview(cluster, quote) else panic("it was offered")))
  }

  found
}

test "a warning has just the copies that stop if a plan or a quote is followed, and otherwise don't" {
  var kinds_seen = Set<(Bool, Int)>()
  for seed in 0..6000 {
    var start = Simulation { cluster: crowded_cluster(seed) }
    for _ in 0..seed % 4 { start.step() }
    var left_alone = copy start
    doomed = stopped_while_settling(edit left_alone)
    for (command, shown) in offers(start.cluster) {
      var followed = copy start
      commands.apply(edit followed, command)
      extra = stopped_while_settling(edit followed).keys().filter(name => not doomed.has(name))
      expect (seed, extra_evictions(start.cluster, shown).sorted()) == (seed, extra.sorted())
      kinds_seen.add((command is :accept(_), min(extra.size, 2)))
    }
  }

  // Both plans and quotes have come with no warning, with one of one copy, and with one of several.
  expect kinds_seen.size == 6
}
