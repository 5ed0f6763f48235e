// A key to the machines' pictures.
import ../rules/model { Priority }
import ./colors

pub view Legend() {
  <details class="legend panel" open>
    <summary>"How to read a machine"</summary>
    <div class="key">
      <svg viewBox="0 0 84 92" aria-hidden="true">
        <path class="spill" d="M2 20 H28 C42 20 42 2 56 2 H82 V20 Z"/>
        <rect x="2" y="20" width="80" height="56"/>
        <path class="sample" d="M4 62 H28 C42 62 42 42 56 42 H80 V74 H4 Z"/>
        <text x="2" y="89">"cores"</text>
        <text x="82" y="89" text-anchor="end">"GiB"</text>
      </svg>
      <p>
        "Each band is one copy of a workload. Its left end measures "
        <b>"cores"</b>
        ", and its right end "
        <b>"memory"</b>
        ". Red hatching shows where the copy in question would overflow."
      </p>
    </div>
    <p class="priorities">
      for priority in Priority.all.reversed() {
        <b style.--hue={colors.middle_hue(priority)}>{priority.label}</b>
        if priority != :batch { "outranks" }
      }
    </p>
  </details>
}
