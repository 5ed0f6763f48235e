// The foot of a zone, where a machine can be added.
import icons { Icon }
import widgets/menus
import ../console
import ../rules/cluster { max_zone_size }
import ../rules/model { MachineSize, Order, Zone }
import ./words

// A command acts on the real cluster, so this goes by that even during a preview.
pub view AddMachine(zone: Zone) {
  <footer class="adding">
    if console.is_puzzle {
      <p>"A puzzle’s machines can’t be added to or retired."</p>
    } else if console.simulation.cluster.failed_zones.has(zone) {
      <p>"No machine can be added while {zone.label} is down."</p>
    } else if console.simulation.cluster.vacancies(zone) == 0 {
      <p>"{zone.label} has {max_zone_size} machines, and can take no more."</p>
    } else {
      <menus.Menu class="small" aria-label="Add a machine to {zone.label}">
        view label() { <Icon name={icons.plus}/>"Add a machine" }
        for size in MachineSize.all {
          <menus.MenuItem on.click={console.run(:add_machine(Order { size, zone }))}>
            <span class="size">"{size.label} "<small>{words.amounts(size.capacity())}</small></span>
            <span class="price">"{words.dollars(size.price)} a month"</span>
          </menus.MenuItem>
        }
      </menus.Menu>
    }
  </footer>
}
