// A cloud console that explains why a workload won't fit, and how to make room for it.
import widgets/tooltips
import ./views/board { Board }
import ./views/summary { Summary }

view Page() {
  <main>
    <h1>"Room on the Cluster"</h1>
    <Summary/>
    <Board/>
    <tooltips.Tooltips/>
  </main>
}
