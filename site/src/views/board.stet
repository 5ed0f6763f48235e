// The zones, and the machines in each.
import ../console
import ../rules/model { Zone }
import ./tank { Tank }
import ./verdict { Verdict }

pub view Board() {
  <div class="board">
    for zone in Zone.all { <ZoneCard zone={zone}/> }
  </div>
}

view ZoneCard(zone: Zone) {
  <section class="zone panel" aria-label={zone.label}>
    <header><h2>{zone.label}</h2></header>
    for host, machine in console.cluster.machines key host {
      if machine.zone == zone { <MachineCard host={host}/> }
    }
  </section>
}

view MachineCard(host: Int) {
  live machine = console.cluster.machines[host]
  live free = console.cluster.free(host)

  <article class="machine" data-machine={@machine.name} aria-label="Machine {@machine.name}">
    <header><h3>{@machine.name}</h3></header>
    <Tank host={host}/>
    <div class="free">
      <p><b>"{@free.cpu}"</b>" of {@machine.cpu} " <small>"cores free"</small></p>
      <p><b>"{@free.memory}"</b>" of {@machine.memory} " <small>"GiB free"</small></p>
    </div>
    <div class="verdict">
      if console.subject is some(replica) { <Verdict replica={replica} host={host}/> }
    </div>
  </article>
}
