// The zones, and the machines in each.
import icons { Icon }
import ../console
import ../rules/model { Zone }
import ./adding { AddMachine }
import ./carrying
import ./tank { Hatching, Tank }
import ./verdict { Verdict }

pub view Board() {
  <div class="board" class.preview={console.is_previewing}>
    <Hatching/>
    for zone in Zone.all { <ZoneCard zone={zone}/> }
  </div>
}

view ZoneCard(zone: Zone) {
  live is_down = console.cluster.failed_zones.has(zone)
  live verb = if @is_down { "Restore" } else { "Fail" }

  <section class="zone panel" class.down={@is_down} aria-label={zone.label} tabindex="-1">
    <header>
      <h2>{zone.label}</h2>
      if @is_down { <span class="badge danger">"Down"</span> }
      <button
        class="small"
        aria-label="{@verb} {zone.label}"
        on.click={console.run(if @is_down { :restore_zone(zone) } else { :fail_zone(zone) })}
      >
        <Icon name={if @is_down { icons.power } else { icons.zap_off }}/>"{@verb} zone"
      </button>
    </header>
    for host, machine in console.cluster.machines key host {
      if machine.zone == zone and not console.cluster.has_left(host) { <MachineCard host={host}/> }
    }
    <AddMachine zone={zone}/>
  </section>
}

view MachineCard(host: Int) {
  live machine = console.cluster.machines[host]
  live free = console.cluster.free(host)

  // A command acts on the real cluster, which doesn't have the machines in a quote's preview.
  live is_quoted = host >= console.simulation.cluster.machines.size
  live is_kept = not @is_quoted and not console.simulation.cluster.can_retire(host)

  <article
    class="machine"
    tabindex="-1"
    class.target={carrying.target == host}
    class.draining={console.cluster.draining.has(host)}
    class.quoted={@is_quoted}
    data-machine={@machine.name}
    aria-label="Machine {@machine.name}"
  >
    <header>
      <h3>{@machine.name}</h3>
      if @is_quoted {
        <span class="badge">"Quoted"</span>
      } else {
        <DrainControl host={host}/>
        if not console.is_puzzle { <RetireControl host={host} is_kept={@is_kept}/> }
      }
    </header>
    <Tank host={host}/>
    <div class="free">
      <p><b>"{@free.cpu}"</b>" of {@machine.cpu} " <small>"cores free"</small></p>
      <p><b>"{@free.memory}"</b>" of {@machine.memory} " <small>"GiB free"</small></p>
    </div>
    <div class="verdict">
      if console.subject is some(replica) { <Verdict replica={replica} host={host}/> }
    </div>
    if @is_kept {
      <p class="kept">
        "It can’t be retired, since each zone keeps one machine that isn’t retiring."
      </p>
    }
  </article>
}

view DrainControl(host: Int) {
  live is_draining = console.cluster.draining.has(host)
  live verb = if @is_draining { "Reopen" } else { "Empty" }

  if @is_draining {
    <span class="drain-state">
      if console.cluster.retiring.has(host) {
        "Retiring"
      } else if console.cluster.residents(host).is_empty() {
        "Emptied"
      } else {
        "Emptying"
      }
    </span>
  }
  <button
    class="small"
    aria-label="{@verb} {console.name_of(host)}"
    disabled={console.cluster.is_down(host)}
    on.click={console.run(if @is_draining { :reopen(host) } else { :drain(host) })}
  >
    if @is_draining { "Reopen" } else { <Icon name={icons.log_out}/>"Empty" }
  </button>
}

view RetireControl(host: Int, is_kept: Bool) {
  <button
    class="small retire"
    aria-label="Retire {console.name_of(host)}"
    data-tip="Retire: empty it, and take it off the bill"
    disabled={console.cluster.retiring.has(host) or is_kept}
    on.click={console.run(:retire(host))}
  >
    <Icon name={icons.trash_2}/>
  </button>
}
