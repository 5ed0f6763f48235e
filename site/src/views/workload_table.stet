// The table of workloads, where each can be resized, scaled or deleted.
import fields
import icons { Icon }
import extra/data_table
import ../console
import ../rules/fleet
import ../rules/model { Workload }
import ./colors { Swatch }
import ./resize { ResizeDialog }

data Row { workload: Workload, running: Int, copies: Int, zones: Text }
Row is fields.Fields

fn row_for(workload: Workload) -> Row {
  copies = fleet.copies_of(console.cluster, workload.name)
  zones = copies.filter_map(replica => console.cluster.zone_of(replica))
  letters = zones.map(zone => zone.name.upper_ascii()).sorted()
  Row { workload, running: zones.size, copies: copies.size, zones: letters.join(" ") }
}

pub view WorkloadTable() {
  var being_resized: Workload? = none

  live columns = [
    data_table.column("workload.name", "Workload"),
    data_table.column("workload.priority", "Priority", width: 104),
    data_table.column("workload.cpu", "Cores", width: 88, numeric: true),
    data_table.column("workload.memory", "GiB", width: 80, numeric: true),
    data_table.column("zones", "Zones", sortable: false),
    data_table.column("running", "Running", width: 104, numeric: true),
    data_table.actions_column("Actions", width: 160),
  ]
  live table = data_table.table(
    fleet.workloads(console.cluster).map(row_for),
    row => row.workload.name,
    @columns,
    is_paged: false,
  )

  <section class="workloads panel" tabindex="-1">
    <h2>"Workloads"</h2>
    <data_table.Table
      table={@table}
      label="Workloads"
      empty="There are none. Add a workload to begin."
    >
      view cell(row, field) {
        match field {
          "workload.name" => <span class="name">
            <Swatch workload={row.workload}/>{row.workload.name}
          </span>
          "workload.priority" => "{row.workload.priority.label}"
          "zones" if row.workload.stays_apart => <span class="marked">
            <span class="letters">{row.zones}</span>" "
            <span class="badge apart">"Stays apart"</span>
          </span>
          "running" => <span class.short={row.running < row.copies}>
            "{row.running} of {row.copies}"
          </span>
          "actions" => <Actions
            workload={row.workload}
            copies={row.copies}
            on.resize={@being_resized = row.workload}
          />
          else => "{@table.cell_text(row, field)}"
        }
      }
    </data_table.Table>
    if @being_resized is some(workload) {
      <ResizeDialog workload={workload} on.close={@being_resized = none}/>
    }
  </section>
}

view Actions(workload: Workload, copies: Int, on.resize) {
  <span class="scaling">
    if not console.is_puzzle {
      <button
        class="ghost icon small"
        aria-label="Resize {workload.name}"
        data-tip="Resize"
        on.click={on.resize()}
      >
        <Icon name={icons.sliders_horizontal}/>
      </button>
    }
    <button
      class="ghost icon small"
      aria-label="Remove a copy of {workload.name}"
      data-tip="Remove a copy"
      disabled={copies == 1}
      on.click={console.run(:scale_down(workload.name))}
    >
      <Icon name={icons.minus}/>
    </button>
    <button
      class="ghost icon small"
      aria-label="Add a copy of {workload.name}"
      data-tip="Add a copy"
      on.click={console.run(:deploy(workload, 1))}
    >
      <Icon name={icons.plus}/>
    </button>
    <button
      class="ghost icon small"
      aria-label="Delete {workload.name}"
      data-tip="Delete"
      on.click={console.run(:delete(workload.name))}
    >
      <Icon name={icons.trash_2}/>
    </button>
  </span>
}
