// The controls that start and fix memory leaks.
import icons { Icon }
import widgets/menus
import ../console
import ../rules/fleet
import ./colors { Swatch }

// Offers one running copy of each workload. Any other can be picked on the board.
pub view LeakMenu() {
  live cluster = console.simulation.cluster
  live candidates = fleet.workloads(@cluster).filter_map(
    workload => fleet.copies_of(@cluster, workload.name).first_where(
      replica => replica.is_running() and not console.simulation.leaking.has(replica.name)
    )
  )

  <menus.Menu disabled={@candidates.is_empty()}>
    view label() { <Icon name={icons.droplets}/>"Start a leak" }
    for replica in @candidates {
      <menus.MenuItem
        aria-label="Leak in {replica.name}"
        on.click={console.run(:start_leak(replica.name))}
      >
        <Swatch workload={replica.workload}/>{replica.name}
      </menus.MenuItem>
    }
  </menus.Menu>
}

pub view LeakButton(name: Str) {
  if not console.simulation.leaking.has(name) {
    <button on.click={console.run(:start_leak(name))}>
      <Icon name={icons.droplets}/>"Make it leak memory"
    </button>
  }
}

pub view Leaks() {
  for name, replica in console.cluster.replicas key name {
    if console.simulation.leaking.has(name) {
      <div class="leak panel">
        <Icon name={icons.droplets}/>
        <p>
          <b>{name}</b>
          if replica.is_running() {
            " has leaked {replica.leaked} GiB"
          } else {
            " will leak once it starts"
          }
        </p>
        <button class="small" aria-label="Fix {name}" on.click={console.run(:fix_leak(name))}>
          "Fix"
        </button>
      </div>
    }
  }
}
