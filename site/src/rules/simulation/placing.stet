// Working through the queue, with the scheduler's choice of a machine for each copy.
part of simulation

// Places the first copy in the queue that any machine would take, if there is one.
fn Simulation.place_next(edit self) {
  claim has_same_troubles(old self, self)
  claim has_same_copies(old @cluster.replicas, @cluster.replicas)
  claim has_advanced(old @cluster, @cluster)
    or (identical(self, old self) and not queue_can_advance(@cluster))
  claim spares_the_safe(old @cluster, @cluster)

  (name, placement) = next_placement(@cluster) else return
  @place_in_turn(name, placement)
}

// Returns the copies that were evicted, even those that have started again.
internal fn Simulation.place_all(edit self) -> ignorable Set<Text> {
  claim not queue_can_advance(@cluster)
  claim has_only_placed(old self, self)
  claim keeps_leavers_running(old @cluster, @cluster)

  // The searches share `given_up`, or each would try every stuck copy again, and a long queue
  // would take seconds.
  var evicted = Set<Text>(), given_up = Set<Text>()
  while search_queue(@cluster, edit given_up) is some((name, placement)) {
    invariant has_only_placed(old self, self)
    invariant keeps_leavers_running(old @cluster, @cluster)
    invariant are_hopeless(@cluster, given_up)

    spec before = self
    @place_in_turn(name, placement)
    proof displacements_add_up(old self, before, self, name, placement.host)
    proof placing_gives_no_hope(before.cluster, @cluster, name, placement.host, given_up)
    for victim in placement.victims { evicted.add(victim) }
  }

  evicted
}

fn Simulation.place_in_turn(edit self, name: Text, placement: Placement) {
  proved require is_due(@cluster, name, placement)
  claim has_same_troubles(old self, self)
  claim has_same_copies(old @cluster.replicas, @cluster.replicas)
  claim has_advanced(old @cluster, @cluster)
  claim spares_the_safe(old @cluster, @cluster)
  claim is_placement(old @cluster, @cluster, old @cluster.replicas[name], placement.host)

  @place(name, placement) catch _ { panic("the scheduler chose a machine that refuses") }
  proof placing_spares_the_safe(old @cluster, @cluster, name, placement.host)
}

// The copy whose turn it is, and where it goes. A lone search has no earlier one to learn from, so
// it begins with nothing given up.
fn next_placement(cluster: Cluster) -> (Text, Placement)? {
  var given_up = Set<Text>()
  search_queue(cluster, edit given_up)
}

// A copy that's stuck doesn't hold up those behind it. If it's waiting, no later placement can help
// it or its waiting siblings, so their workload is added to `given_up`, and they aren't tried
// again.
fn search_queue(cluster: Cluster, edit given_up: Set<Text>) -> (Text, Placement)? {
  proved require are_hopeless(cluster, given_up)
  claim are_hopeless(cluster, given_up)
  claim if result is none { not queue_can_advance(cluster) }
  claim if result is some((name, placement)) { is_due(cluster, name, placement) }

  queue = scheduler.queue(cluster)
  for at, replica in queue {
    invariant every earlier in 0..at { not can_go_somewhere(cluster, queue[earlier]) }
    invariant are_hopeless(cluster, given_up)

    is_waiting = not replica.is_running()
    if is_waiting and given_up.has(replica.workload.name) { continue }
    if scheduler.choose(cluster, replica) is some(placement) { return (replica.name, placement) }
    if is_waiting { given_up.add(replica.workload.name) }
  }

  none
}

fn Simulation.place(edit self, name: Str, placement: Placement) {
  from = @cluster.replicas[name].host
  @cluster.preempt(name, placement.host, placement.victims)
  for victim in placement.victims { @record(:evicted(victim, placement.host, name)) }
  @record(:placed(Move { name, from, to: placement.host }))
  if from is some(host) and @cluster.draining.has(host) and @cluster.residents(host).is_empty() {
    @record(if @cluster.retiring.has(host) { :retired(host) } else { :emptied(host) })
  }
}
