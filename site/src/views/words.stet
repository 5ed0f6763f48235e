// How the page words things.
import ../rules/model { Resources }

pub fn cores(count: Int) -> Text { count.with_noun("core", "cores") }

pub fn copies(count: Int) -> Text { count.with_noun("copy", "copies") }

pub fn moves(count: Int) -> Text { count.with_noun("move", "moves") }

pub fn machines(count: Int) -> Text { count.with_noun("machine", "machines") }

pub fn dollars(amount: Int) -> Text { "${amount.with_commas()}" }

pub fn amounts(resources: Resources) -> Text { "{cores(resources.cpu)} and {resources.memory} GiB" }

pub fn list(items: [Text]) -> Text {
  if items.size <= 1 { return items.join("") }
  "{items[..items.size - 1].join(", ")} and {items[items.size - 1]}"
}
