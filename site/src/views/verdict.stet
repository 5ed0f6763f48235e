// A machine's answer to the copy that's being explained.
import ../console
import ../rules/model { Replica }
import ../rules/refusals { Refusal }
import ../rules/scheduler
import ./words

pub view Verdict(replica: Replica, host: Int) {
  if replica.host == host {
    <p>"{replica.name} runs here"</p>
  } else {
    reasons = refusals.refusals(console.cluster, replica, host)
    for reason in reasons key reason { <p class="refusal">{describe(reason)}</p> }
    if reasons.is_empty() and console.is_previewing {
      <p class="welcome">"Would have room"</p>
    } else if reasons.is_empty() {
      <button
        class="plain welcome"
        aria-label="Put it here, on {console.name_of(host)}"
        on.click={console.run(:move(replica.name, host))}
      >
        "Put it here"
      </button>
    } else if not replica.is_running() and console.cluster.allows(replica, host) {
      <EvictionNote replica={replica} host={host}/>
    }
  }
}

view EvictionNote(replica: Replica, host: Int) {
  if scheduler.victims_for(console.cluster, replica, host, replica.needs()) is some(victims) {
    <p class="eviction">"Fits if it evicts {words.list(victims)}"</p>
  } else if console.cluster.residents(host).any(other => replica.outranks(other)) {
    <p>"Evicting isn’t enough"</p>
  } else {
    <p>"No lesser work to evict"</p>
  }
}

pub fn describe(refusal: Refusal) -> Text {
  match refusal {
    :zone_down => "Its zone is down"
    :draining => "Closed to new work"
    :zone_has(sibling) => "{sibling} is in this zone"
    :short_of_cpu(cores) => "{words.cores(cores)} short"
    :short_of_memory(gib) => "{gib} GiB short"
  }
}
