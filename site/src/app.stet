// A cloud console that explains why a workload won't fit, and how to make room for it.
import widgets/toasts
import widgets/tooltips
import ./views/activity { Activity }
import ./views/board { Board }
import ./views/carrying { Carried }
import ./views/inspector { Inspector }
import ./views/leaks { Leaks }
import ./views/summary { Summary }
import ./views/toolbar { Toolbar }

view Page() {
  <div class="page" on.touchmove={if carrying.drag.is_lifted { event.prevent_default() }}>
    <Toolbar/>
    <main>
      <div class="top"><Summary/></div>
      <div class="details"><div class="panels"><Leaks/><Inspector/></div></div>
      <div class="stage"><Board/></div>
      <div class="history"><Activity/></div>
    </main>
    <Carried/>
    <toasts.ToastList/>
    <tooltips.Tooltips/>
  </div>
}
