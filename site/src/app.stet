// A cloud console that explains why a workload won't fit, and how to make room for it.
import widgets/toasts
import widgets/tooltips
import ./views/activity { Activity }
import ./views/board { Board }
import ./views/carrying { Carried }
import ./views/deploy { DeployDialog }
import ./views/inspector { Inspector }
import ./views/leaks { Leaks }
import ./views/legend { Legend }
import ./views/summary { Summary }
import ./views/toolbar { Toolbar }
import ./views/workload_table { WorkloadTable }

var is_deploying = false

view Page() {
  <div class="page" on.touchmove={if carrying.drag.is_lifted { event.prevent_default() }}>
    <Toolbar on.deploy={@is_deploying = true}/>
    <main>
      <div class="top"><Summary/></div>
      <div class="details">
        <div class="current"><Leaks/><Inspector/></div>
        <div class="reference"><Legend/><Activity/></div>
      </div>
      <div class="stage"><Board/></div>
      <div class="inventory"><WorkloadTable/></div>
    </main>
    if @is_deploying { <DeployDialog on.close={@is_deploying = false}/> }
    <Carried/>
    <toasts.ToastList/>
    <tooltips.Tooltips/>
  </div>
}
