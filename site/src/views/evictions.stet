// The warning on a plan or a quote that would lead to evictions.
import ./words

pub view Evictions(names: [Text]) {
  <p class="evictions">"{words.list(names)} would then be evicted, for more important work."</p>
}
