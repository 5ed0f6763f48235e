// A chart of every size that a new copy could have, colored by whether it would find a machine.
import ../console
import ../rules/forms { largest_size }
import ../rules/model { Replica, Resources, Workload }
import ../rules/scheduler

const left = 34
const bottom = 262

fn x_of(cores: Int) -> Int { left + cores * 20 }

fn y_of(gib: Int) -> F64 { F64(bottom) - F64(gib) * 4.5 }

pub view FitMap(workload: Workload) {
  live cluster = console.simulation.cluster
  live hosts = @cluster.open_hosts()
  live newcomer = Replica { name: workload.name, workload }

  <figure class="fit-map">
    <figcaption>"Which sizes have room for a first copy?"</figcaption>
    <svg
      viewBox="0 0 324 296"
      role="img"
      aria-label="The sizes that would fit, by cores and memory"
    >
      for host in @hosts {
        <Area kind="crowded" room={@cluster.machines[host].capacity()}/>
      }
      for host in @hosts {
        <Area kind="evicting" room={scheduler.room_by_evicting(@cluster, @newcomer, host)}/>
      }
      for host in @hosts { <Area kind="vacant" room={@cluster.free(host)}/> }
      <Axes/>
      <circle cx={x_of(workload.cpu)} cy={y_of(workload.memory)} r="7"/>
    </svg>
    <ul>
      <li class="vacant">"Fits now"</li>
      <li class="evicting">"Fits by evicting"</li>
      <li class="crowded">"Has to wait"</li>
    </ul>
  </figure>
}

// All the sizes that fit in `room`.
view Area(kind: Literal, room: Resources) {
  <path class={kind} d="M{left} {bottom} H{x_of(room.cpu)} V{y_of(room.memory)} H{left} Z"/>
}

view Axes() {
  for cores in 0..=largest_size.cpu by 2 {
    <line x1={x_of(cores)} x2={x_of(cores)} y1={bottom} y2={y_of(largest_size.memory)}/>
    <text x={x_of(cores)} y={bottom + 11}>"{cores}"</text>
  }
  for gib in 0..=largest_size.memory by 8 {
    <line x1={left} x2={x_of(largest_size.cpu)} y1={y_of(gib)} y2={y_of(gib)}/>
    <text x={left - 11} y={y_of(gib)}>"{gib}"</text>
  }
  <text x={x_of(largest_size.cpu / 2)} y={bottom + 26}>"cores"</text>
  <text transform="translate(6 {y_of(largest_size.memory / 2)}) rotate(-90)">"GiB"</text>
}
