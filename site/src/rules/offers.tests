import ./plans
import ./stories

fn plan_for(cluster: Cluster, name: Str) -> Offer? {
  moves = try plans.propose(cluster, name)
  Offer(:make_room(name), cluster, try plans.rehearse(cluster, moves))
}

// The page ignores a click unless the offer that was drawn equals the present one.
test "a step that only changes the warning makes it a different offer" {
  var simulation = stories.begin(:third_idle)
  commands.apply(edit simulation, :fail_zone(:a))
  shown = plan_for(simulation.cluster, "analytics-1") else panic("there's no plan")
  expect plan_for(simulation.cluster, "analytics-1") == shown

  simulation.step()
  present = plan_for(simulation.cluster, "analytics-1") else panic("the plan has gone")
  expect present.command == shown.command and present != shown
}
