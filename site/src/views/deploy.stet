// The form for a new workload.
import widgets/dialog
import ../console
import ../rules/forecasts { Forecast }
import ../rules/forms
import ../rules/model { Amount, Priority, Workload }
import ./fit_map { FitMap }
import ./sliders { SizeSliders, Slider }
import ./words

pub view DeployDialog(on.close) {
  var name = suggested_name()
  var cpu: Amount = 4
  var memory: Amount = 12
  var copies: Amount = 3
  var priority = Priority.standard
  var stays_apart = false

  live workload = Workload {
    name: @name.trim().lower_ascii(),
    cpu: @cpu,
    memory: @memory,
    priority: @priority,
    stays_apart: @stays_apart,
  }

  live problem = forms.name_problem(console.simulation.cluster, @workload.name)

  fn deploy() {
    console.run(:deploy(@workload, @copies))
    on.close()
  }

  <dialog.Dialog class="deploy" aria-label="New workload" on.close={on.close()}>
    <form on.submit={deploy()}>
      <h2>"Deploy a workload"</h2>
      <div class="fields">
        <label>
          "Name" <input value={edit @name} autocomplete="off" aria-invalid={@problem is not none}/>
        </label>
        <SizeSliders cpu={edit @cpu} memory={edit @memory}/>
        <Slider label="Copies" max={forms.max_first_copies} amount={edit @copies}/>
        <label>
          "Priority"
          <select value={edit @priority}>
            for choice in Priority.all { <option value={choice.name}>{choice.label}</option> }
          </select>
        </label>
        <label>
          <input type="checkbox" role="switch" checked={edit @stays_apart}/>
          "Keep its copies in separate zones"
        </label>
      </div>
      <FitMap workload={@workload}/>
      <footer>
        <p class="forecast" class.danger={@problem is not none} role="status">
          {
            @problem else describe(
              forecasts.of_deployment(console.simulation.cluster, @workload, @copies),
              @copies,
            )
          }
        </p>
        <button type="button" on.click={on.close()}>"Cancel"</button>
        <button class="primary" disabled={@problem is not none}>"Deploy"</button>
      </footer>
    </form>
  </dialog.Dialog>
}

fn suggested_name() -> Text {
  var number = 1
  while forms.name_problem(console.simulation.cluster, "app{number}") is not none { number += 1 }

  "app{number}"
}

fn describe(forecast: Forecast, copies: Int) -> Text {
  start = "{forecast.started} of {words.copies(copies)} would start"
  if forecast.evicted == 0 {
    "{start}."
  } else {
    "{start}, and {forecast.evicted.with_noun("other", "others")} would be evicted."
  }
}
