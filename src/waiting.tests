import ./runs { Heat }

fn run(file: Int, start: Size, end: Size) -> Run {
  Run { owner: file, span: Span { start, end }, heat: Heat { random: 1.0, sequential: 0.0 } }
}

test "only the best of each size is offered, and then the next" {
  var waiting = Waiting()
  for (file, size, merit) in [(0, 1, 2.0), (1, 1, 5.0), (2, 3, 4.0), (3, 3, 1.0)] {
    waiting.add(run(file, 0, size), merit, Span { start: 0, end: 10 })
  }

  expect waiting.best_of_each_size() == [run(1, 0, 1), run(2, 0, 3)]
  waiting.remove(run(1, 0, 1))
  expect waiting.best_of_each_size() == [run(2, 0, 3), run(0, 0, 1)]
}

test "runs that touch wait as one, but only within a stretch" {
  var waiting = Waiting()
  waiting.add(run(0, 9, 10), 3.0, Span { start: 0, end: 10 })
  waiting.add(run(0, 20, 22), 2.0, Span { start: 20, end: 30 })
  for (start, end) in [(10, 13), (17, 20), (13, 17)] {
    waiting.add(run(0, start, end), 1.0, Span { start: 10, end: 20 })
  }

  expect waiting.best_of_each_size() == [run(0, 9, 10), run(0, 20, 22), run(0, 10, 20)]
}
