// The form that changes a workload's size.
import widgets/dialog
import ../console
import ../rules/model { Amount, Resizing, Resources, Workload }
import ./sliders { SizeSliders }
import ./words

pub view ResizeDialog(workload: Workload, on.close) {
  var cpu: Amount = workload.cpu
  var memory: Amount = workload.memory

  live resizing = Resizing { workload, cpu: @cpu, memory: @memory }

  // A command acts on the real cluster, so this goes by that even during a preview.
  live cluster = console.simulation.cluster
  live outgrown = @cluster.outgrown_hosts(@resizing)

  fn confirm() {
    // The clock may have stepped since the button was drawn.
    if not @outgrown.is_empty() { return }
    console.resize(@resizing)
    on.close()
  }

  <dialog.Dialog class="resize" aria-label="New size" on.close={on.close()}>
    <form on.submit={confirm()}>
      <h2>"Resize {workload.name}"</h2>
      <p class="muted">"It now asks for {words.amounts(workload.needs())} for each copy."</p>
      <SizeSliders cpu={edit @cpu} memory={edit @memory}/>
      <div role="status">
        if @outgrown.is_empty() {
          <p>"Copies that are running stay where they are, and don’t restart."</p>
        } else {
          <p>
            "Running copies stay where they are, and there isn’t room for that size. Choose a smaller one, or make room first."
          </p>
          <ul>
            for host in @outgrown {
              <li class="danger">
                "{console.name_of(host)} would be {shortfall(@cluster.excess(@resizing, host))} short."
              </li>
            }
          </ul>
        }
      </div>
      <footer>
        <button type="button" on.click={on.close()}>"Cancel"</button>
        <button class="primary" disabled={not @outgrown.is_empty()}>"Resize"</button>
      </footer>
    </form>
  </dialog.Dialog>
}

fn shortfall(excess: Resources) -> Text {
  if excess.memory <= 0 { return words.cores(excess.cpu) }
  if excess.cpu <= 0 { "{excess.memory} GiB" } else { words.amounts(excess) }
}
