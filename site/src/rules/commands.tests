// Long sessions of random commands, checked by sums that don't use the Cluster's own.
import random { Rng }
import ./model { MachineSize, Priority }
import ./scheduler
import ./stories { Story }

// A simulation that's being played, and the numbers that its commands are drawn from.
type Session { simulation: Simulation, rng: Rng, turn: Int = 0 }

// Each session begins with the next scenario, and is the same on every run.
fn play_sessions(count: Int, turns: Int, take_turn: fn(edit Session)) {
  for seed in 0..count {
    story = Story.all[seed % Story.all.size]
    var session = Session { simulation: stories.begin(story, seed), rng: random.new(seed) }
    while session.turn < turns {
      take_turn(edit session)
      session.turn += 1
    }
  }
}

fn Session.try_command(edit self) {
  if random_command(@simulation.cluster, edit @rng, "w{@turn}") is some(command) {
    apply(edit @simulation, command)
  }
}

fn Session.take_steps(edit self, most: Int) {
  for _ in 0..@rng.below(most + 1) { @simulation.step() }
}

// Returns a command that the page could offer, or none if the one that was drawn doesn't apply.
fn random_command(cluster: Cluster, edit rng: Rng, new_name: Str) -> Command? {
  host = try rng.choice(cluster.owned_hosts())
  (zone, kind) = (Zone.all[rng.below(3)], rng.below(21))
  if kind == 0 {
    return :deploy(random_workload(edit rng, new_name), 1 + rng.below(4))
  }

  replica = try rng.choice(cluster.replicas.values())
  match kind {
    1 => :fail_zone(zone)
    2 | 3 => :restore_zone(zone)
    4 => :drain(host)
    5 => :reopen(host)
    6 => :start_leak(replica.name)
    7 => :fix_leak(replica.name)
    8 => :scale_down(replica.workload.name)
    9 => :delete(replica.workload.name)
    10 => :deploy(replica.workload, 1)
    11 if cluster.accepts(replica, host) => :move(replica.name, host)
    12 if cluster.can_retire(host) => :retire(host)
    13 if cluster.vacancies(zone) > 0 =>
      :add_machine(Order { size: MachineSize.all[rng.below(4)], zone })
    14 => :accept(try quotes.offer(cluster, scheduler.stuck(cluster)))
    15 | 16 => {
      resizing = random_resizing(edit rng, replica.workload)
      if cluster.outgrown_hosts(resizing).is_empty() { :resize(resizing) } else { none }
    }
    else => {
      waiting = try rng.choice(scheduler.queue(cluster))
      if plans.propose(cluster, waiting.name) is none { none } else { :make_room(waiting.name) }
    }
  }
}

fn random_workload(edit rng: Rng, name: Str) -> Workload {
  (cpu, memory) = (1 + rng.below(9), 1 + rng.below(36))
  Workload { name, cpu, memory, priority: Priority.all[rng.below(3)], stays_apart: rng.chance(0.3) }
}

// Most are near the present size, where they only just fit or only just don't.
fn random_resizing(edit rng: Rng, workload: Workload) -> Resizing {
  if rng.chance(0.2) {
    return Resizing { workload, cpu: 1 + rng.below(14), memory: 1 + rng.below(56) }
  }

  Resizing {
    workload,
    cpu: (workload.cpu - 2 + rng.below(5)).clamp(1, 14),
    memory: (workload.memory - 6 + rng.below(13)).clamp(1, 56),
  }
}

fn expect_rules_kept(cluster: Cluster) {
  replicas = cluster.replicas.values()
  var taken_zones = Set<(Text, Zone)>()
  for host, machine in cluster.machines {
    here = replicas.filter(replica => replica.host == host)
    expect here.sum(replica => replica.workload.cpu) <= machine.cpu
    expect here.sum(replica => replica.workload.memory + replica.leaked) <= machine.memory
    for replica in here.filter(one => one.workload.stays_apart) {
      expect taken_zones.add((replica.workload.name, machine.zone))
    }
  }
}

// Each copy that a step stops is in the log, as killed by its own leak or evicted by its better.
fn expect_stops_explained(before: Simulation, after: Simulation) {
  news = after.log.filter(entry => entry.number > before.last_entry_number())
  for name, was in before.cluster.replicas {
    if not was.is_running() or after.cluster.replicas[name].is_running() { continue }
    expect before.under_way is none
    expect news.any(entry => match entry.event {
      :crashed(who, _, _) => who == name and before.leaking.has(name)
      :evicted(who, _, evictor) => who == name
        and Int(before.cluster.replicas[evictor].workload.priority) > Int(was.workload.priority)
      else => false
    })
  }
}

// A machine leaves just when it's retiring and empty, once and for good, and the log says so.
fn expect_machines_accounted_for(before: Simulation, after: Simulation) {
  (cluster, owned) = (after.cluster, after.cluster.owned_hosts())
  news = after.log.filter(entry => entry.number > before.last_entry_number())
  for host in cluster.hosts() {
    was_owned = host >= before.cluster.machines.size or not before.cluster.has_left(host)
    is_used = cluster.replicas.any((_, replica) => replica.host == host)
    expect owned.has(host) == (is_used or not cluster.retiring.has(host))
    expect was_owned or not owned.has(host)
    expect news.count(entry => entry.event == :retired(host))
      == if was_owned and not owned.has(host) { 1 } else { 0 }
  }

  for zone in Zone.all {
    here = owned.filter(host => cluster.machines[host].zone == zone)
    expect here.size <= 6 and here.any(host => not cluster.retiring.has(host))
  }

  expect Set.of(cluster.machines.map(machine => machine.name)).size == cluster.machines.size
}

test "the rules hold through any mix of commands, and a finished plan has housed its copy" {
  set_time_limit(2m)
  var plans_finished = 0
  play_sessions(32, 150, (edit session) => {
    if session.rng.chance(0.3) {
      earlier = copy session.simulation
      session.try_command()
      expect_machines_accounted_for(earlier, session.simulation)
    }

    before = copy session.simulation
    session.simulation.step()
    after = session.simulation
    expect_rules_kept(after.cluster)
    expect_stops_explained(before, after)
    expect_machines_accounted_for(before, after)
    if after.under_way is none and before.under_way is some(series) {
      expect not scheduler.needs_machine(after.cluster, after.cluster.replicas[series.goal()])
      if series.kind == :plan { plans_finished += 1 }
    }
  })

  expect plans_finished >= 20
}

// Accepts a quote and steps to its end. Returns what was saved by machines that finished retiring.
fn expect_comes_true(before: Simulation, quote: Quote) -> Int {
  var simulation = copy before
  apply(edit simulation, :accept(quote))
  for _ in quote.moves {
    simulation.step()
    expect_rules_kept(simulation.cluster)
  }

  after = simulation.cluster
  expect simulation.under_way is none and quotes.preview(before.cluster, quote) == after
  for name, was in before.cluster.replicas {
    host = quote.moves.first_where(move => move.name == name)?.to else was.host
    expect after.replicas[name] == Replica { ..was, host }
  }

  retired = before.cluster.owned_hosts().filter(host => after.has_left(host))
  saved = retired.sum(host => after.machines[host].price)
  expect after.monthly_cost() == before.cluster.monthly_cost() + quote.price() - saved
  saved
}

test "at any point in a session, a quote would come true, or each stuck copy is told why there's none" {
  set_time_limit(2m)
  var accepted = 0, with_leaks = 0, with_savings = 0, unquoted = 0
  play_sessions(16, 60, (edit session) => {
    session.try_command()
    session.take_steps(3)
    simulation = session.simulation
    stuck = scheduler.stuck(simulation.cluster)
    offered = quotes.offer(simulation.cluster, stuck)

    // With nothing covered, a copy is only said to be crowded out if a new machine could take it.
    reasons = quotes.omissions(simulation.cluster, stuck, [], simulation.cluster)
    expect (offered is not none) == reasons.has(:crowded_out)
    if offered is some(quote) {
      accepted += 1
      if expect_comes_true(simulation, quote) > 0 { with_savings += 1 }
      if not simulation.leaking.is_empty() { with_leaks += 1 }
    } else if not stuck.is_empty() {
      unquoted += 1
    }
  })

  expect accepted >= 200 and with_leaks >= 50 and with_savings >= 10 and unquoted >= 10
}

// The copies as a resizing would leave them, whether or not their machines could hold them.
fn as_asked(cluster: Cluster, resizing: Resizing) -> List<Replica> {
  var replicas = cluster.replicas.values()
  for edit replica in replicas {
    if replica.workload.name == resizing.workload.name {
      replica.workload.cpu = resizing.cpu
      replica.workload.memory = resizing.memory
    }
  }

  replicas
}

test "at any point in a session, a resizing changes just the two numbers, unless they'd overfill a machine" {
  set_time_limit(2m)
  var made = 0, refused = 0, with_leaks = 0, during_plans = 0
  play_sessions(16, 60, (edit session) => {
    session.try_command()
    session.take_steps(2)
    simulation = session.simulation
    cluster = simulation.cluster
    chosen = session.rng.choice(cluster.replicas.values()) else return
    resizing = random_resizing(edit session.rng, chosen.workload)
    wanted = as_asked(cluster, resizing)
    overfilled = cluster.hosts().filter(host => {
      here = wanted.filter(replica => replica.host == host)
      here.sum(replica => replica.workload.cpu) > cluster.machines[host].cpu
        or here.sum(replica => replica.workload.memory + replica.leaked)
          > cluster.machines[host].memory
    })

    expect cluster.outgrown_hosts(resizing) == overfilled
    if not overfilled.is_empty() {
      refused += 1
      return
    }

    var after = copy simulation
    apply(edit after, :resize(resizing))
    expect after.cluster.replicas.values() == wanted
    expect after.leaking == simulation.leaking and after.under_way is none
    made += 1
    if wanted.any(one => one.leaked > 0 and one.workload.name == chosen.workload.name) {
      with_leaks += 1
    }

    if simulation.under_way is not none { during_plans += 1 }
  })

  expect made >= 200 and refused >= 200 and with_leaks >= 10 and during_plans >= 10
}

test "scaling down takes web-1 while it waits, and leaves web-10 running" {
  var simulation = stories.begin(:blank)
  apply(edit simulation, :deploy(Workload { name: "web", cpu: 1, memory: 1 }, 11))
  for number in 2..=11 { apply(edit simulation, :move("web-{number}", 0)) }
  apply(edit simulation, :start_leak("web-1"))
  apply(edit simulation, :scale_down("web"))
  expect simulation.cluster.residents(0).size == 10 and not simulation.cluster.replicas.has("web-1")

  // The next copy gets the name, but not the leak.
  apply(edit simulation, :deploy(Workload { name: "web", cpu: 1, memory: 1 }, 1))
  expect simulation.cluster.replicas.has("web-1") and simulation.leaking.is_empty()
}

test "if every copy is running, scaling down takes the newest" {
  var simulation = stories.begin(:third_idle)
  apply(edit simulation, :scale_down("ledger"))
  expect fleet.copies_of(simulation.cluster, "ledger").map(replica => replica.name)
    == ["ledger-1", "ledger-2"]
}
