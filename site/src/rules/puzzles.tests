import ./commands
import ./plans
import ./stories

test "a puzzle stays stuck until it's solved, and three moves by hand solve it" {
  for seed in 0..40 {
    var puzzle = stories.begin(:puzzle, seed)
    expect not puzzle.is_busy() and score(puzzle) is none

    plan = plans.propose(puzzle.cluster, "guest-1") else panic("it has no answer")
    for move in plan[..3] { commands.apply(edit puzzle, :move(move.name, move.to)) }
    puzzle.step()
    expect score(puzzle) == 3
  }
}

test "deleting the guest doesn't solve a puzzle" {
  var puzzle = stories.begin(:puzzle, 1)
  commands.apply(edit puzzle, :delete("guest"))
  expect score(puzzle) is none
}

test "putting the guest in by hand doesn't cost a move" {
  var puzzle = stories.begin(:puzzle, 1)
  plan = plans.propose(puzzle.cluster, "guest-1") else panic("it has no answer")
  for move in plan { commands.apply(edit puzzle, :move(move.name, move.to)) }
  expect score(puzzle) == 3
}
