// What memory leaks do at each step.
part of simulation

fn Simulation.spread_leaks(edit self) {
  claim has_only_leaked(old self, self)
  claim if (old @leaking).is_empty() { identical(self, old self) }

  for name in copy @leaking {
    invariant has_only_leaked(old self, self)

    @leak(copy @cluster.replicas[name])
  }
}

// A leak has to reserve each GiB before it uses it. When it can't, the copy is killed.
fn Simulation.leak(edit self, replica: Replica) {
  proved require @cluster.replicas.get(replica.name) == replica
  claim has_same_troubles(old self, self)
    and has_same_copies(old @cluster.replicas, @cluster.replicas)
  claim every name, was in old @cluster.replicas {
    now = @cluster.replicas.get(name)?.host
    now == was.host
      or (now is none
        and was.host == replica.host
        and (name == replica.name or replica.outranks(was)))
  }

  host = replica.host else return
  one_gib = Resources { cpu: 0, memory: 1 }
  if scheduler.victims_for(@cluster, replica, host, one_gib) is some(victims) {
    @cluster.grow(replica.name, host, victims) catch _ { panic("the victims didn't make room") }
    for victim in victims { @record(:evicted(victim, host, replica.name)) }
  } else {
    @cluster.kill(replica.name) catch _ { panic("the leak could have gone on") }
    @record(:crashed(replica.name, host, replica.needs().memory))
    @record_departures([host])
  }
}
