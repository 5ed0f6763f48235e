// The log of what has happened, which keeps only the latest events.
part of simulation

const max_log_size = 200

pub type Event =
  | commanded(Command)
  | placed(Move)
  | evicted(name: Text, host: Int, evictor: Text)
  | crashed(name: Text, host: Int, gib: Int)
  | emptied(host: Int)
  | retired(host: Int)
  | plan_dropped

pub data Entry { key number: Int, event: Event }

pub fn Simulation.last_entry_number(self) -> Int { @log.last()?.number else 0 }

pub fn Simulation.record(edit self, event: Event) {
  @log.push(Entry { number: @last_entry_number() + 1, event })
  if @log.size > max_log_size { @log.remove(0) }
}

// Logs those of these machines that have now left.
pub fn Simulation.record_departures(edit self, hosts: [Int]) {
  claim identical(self, Simulation { ..old self, log: @log })

  for host in hosts {
    if @cluster.has_left(host) { @record(:retired(host)) }
  }
}
