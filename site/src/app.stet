// A cloud console that explains why a workload won't fit, and how to make room for it.
import widgets/tooltips
import ./views/board { Board }

view Page() {
  <main>
    <h1>"Room on the Cluster"</h1>
    <Board/>
    <tooltips.Tooltips/>
  </main>
}
