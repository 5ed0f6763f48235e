import ./commands
import ./plans
import ./stories

test "a puzzle stays stuck until it's solved, and three moves by hand solve it" {
  for seed in 0..40 {
    var puzzle = stories.begin(:puzzle, seed)
    expect not puzzle.is_busy() and score(puzzle) is none

    plan = plans.propose(puzzle.cluster, "guest-1") else panic("it has no answer")
    for move in plan[..3] { commands.apply(edit puzzle, :move(move.name, move.to)) }
    puzzle.step()
    expect score(puzzle) == 3
  }
}

test "deleting the guest doesn't solve a puzzle" {
  var puzzle = stories.begin(:puzzle, 1)
  commands.apply(edit puzzle, :delete("guest"))
  expect score(puzzle) is none
}

test "putting the guest in by hand doesn't cost a move" {
  var puzzle = stories.begin(:puzzle, 1)
  plan = plans.propose(puzzle.cluster, "guest-1") else panic("it has no answer")
  for move in plan { commands.apply(edit puzzle, :move(move.name, move.to)) }
  expect score(puzzle) == 3
}

// Moves a copy to another machine and back again.
fn waste_two_moves(edit puzzle: Simulation, edit rng: Rng) {
  loop {
    replica = rng.choice(puzzle.cluster.replicas.values()) else panic("a puzzle has copies")
    other = rng.below(12)
    if replica.host is some(home) and puzzle.cluster.accepts(replica, other) {
      for host in [other, home] { commands.apply(edit puzzle, :move(replica.name, host)) }
      return
    }
  }
}

test "however a puzzle is played, its only score is the number of moves that made room" {
  for seed in 0..60 {
    var puzzle = stories.begin(:puzzle, seed), rng = random.new(seed)
    plan = plans.propose(puzzle.cluster, "guest-1") else panic("it has no answer")
    detours = [0, 1, 5, 98, 99, 120][seed % 6]
    for _ in 0..detours { waste_two_moves(edit puzzle, edit rng) }
    for move in plan[..3 + rng.below(2)] {
      expect score(puzzle) is none
      commands.apply(edit puzzle, :move(move.name, move.to))
    }

    // The log only goes back 200 entries, so a longer game has no score.
    puzzle.step()
    moves = 2 * detours + 3
    expect score(puzzle) == if moves < 200 { some(moves) } else { none }

    waste_two_moves(edit puzzle, edit rng)
    expect (score(puzzle) else moves) == moves
  }
}
