// What a person can do to the simulation.
import ./model { Zone }
import ./simulation { Simulation }

pub type Command = fail_zone(Zone) | restore_zone(Zone) | drain(host: Int) | reopen(host: Int)

pub fn apply(edit simulation: Simulation, command: Command) {
  simulation.record(:commanded(command))
  match command {
    :fail_zone(zone) => simulation.cluster.fail_zone(zone)
    :restore_zone(zone) => simulation.cluster.restore_zone(zone)
    :drain(host) => simulation.cluster.drain(host)
    :reopen(host) => simulation.cluster.reopen(host)
  }
}
