// Working through the queue, with the scheduler's choice of a machine for each copy.
part of simulation

// Returns the copies that were evicted, even those that have started again.
fn Simulation.place_all(edit self) -> ignorable Set<Text> {
  claim not queue_can_advance(@cluster)
  claim has_only_placed(old self, self)
  claim keeps_leavers_running(old @cluster, @cluster)

  var evicted = Set<Text>(), given_up = Set<Text>()
  while @place_next(edit given_up) is some(placement) {
    invariant has_only_placed(old self, self)
    invariant keeps_leavers_running(old @cluster, @cluster)
    invariant are_hopeless(@cluster, given_up)

    for victim in placement.victims { evicted.add(victim) }
  }

  evicted
}

// Returns none if no copy can be placed.
fn Simulation.place_next(edit self, edit given_up: Set<Text>) -> ignorable Placement? {
  proved require are_hopeless(@cluster, given_up)
  claim are_hopeless(@cluster, given_up)
  claim has_same_troubles(old self, self)
  claim has_same_copies(old @cluster.replicas, @cluster.replicas)
  claim if result is not none { has_advanced(old @cluster, @cluster) }
  claim if result is none {
    identical(self, old self) and not queue_can_advance(@cluster)
  }

  claim spares_the_safe(old @cluster, @cluster)

  (name, placement) = try @next_placement(edit given_up)
  @place(name, placement) catch _ { panic("the scheduler chose a machine that refuses") }
  proof placing_spares_the_safe(old @cluster, @cluster, name, placement.host)
  proof placing_gives_no_hope(old @cluster, @cluster, name, placement.host, given_up)
  placement
}

// A copy that's stuck doesn't hold up those behind it. If it's waiting, no later placement can help
// it or its waiting siblings, so their workload is added to `given_up`, and they aren't tried
// again.
fn Simulation.next_placement(self, edit given_up: Set<Text>) -> (Text, Placement)? {
  proved require are_hopeless(@cluster, given_up)
  claim are_hopeless(@cluster, given_up)
  claim if result is none { not queue_can_advance(@cluster) }
  claim if result is some((name, placement)) {
    @cluster.replicas.get(name) is some(replica)
      and scheduler.needs_machine(@cluster, replica)
      and replica.host != placement.host
      and (placement.victims.is_empty()
        or (replica.host is none and not has_room_somewhere(@cluster, replica)))
      and is_just_enough(@cluster, replica, placement.host, replica.needs(), placement.victims)
  }

  claim if result is some((name, placement)) {
    @cluster.replicas.get(name) is some(replica) and has_its_turn(@cluster, replica, placement.host)
  }

  queue = scheduler.queue(@cluster)
  for at, replica in queue {
    invariant every earlier in 0..at { not can_go_somewhere(@cluster, queue[earlier]) }
    invariant are_hopeless(@cluster, given_up)

    is_waiting = not replica.is_running()
    if is_waiting and given_up.has(replica.workload.name) { continue }
    if scheduler.choose(@cluster, replica) is some(placement) { return (replica.name, placement) }
    if is_waiting { given_up.add(replica.workload.name) }
  }

  none
}

fn Simulation.place(edit self, name: Str, placement: Placement) {
  from = @cluster.replicas[name].host
  @cluster.preempt(name, placement.host, placement.victims)
  for victim in placement.victims { @record(:evicted(victim, placement.host, name)) }
  @record(:placed(Move { name, from, to: placement.host }))
  if from is some(host) and @cluster.draining.has(host) and @cluster.residents(host).is_empty() {
    @record(if @cluster.retiring.has(host) { :retired(host) } else { :emptied(host) })
  }
}
