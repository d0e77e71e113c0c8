fn points(line: Figure, answer: Figure, sides: [Side]) -> List<Int> {
  choices = sides.map(side => Choice { player: "chooser", side })
  ledger(Line { setter: "setter", value: line }, answer, choices).map(entry => entry.points)
}

expect points(100, 120, [:over, :over, :under]) == [1, 1, -1, -1]
expect points(100, 80, [:over, :over, :under]) == [-1, -1, 1, 1]
expect points(100, 100, [:over, :over, :under]) == [0, 0, 0, 0]
expect points(100, 100.001, [:over]) == [1, -1]
expect points(-2, -3, [:under]) == [1, -1]
expect points(100, 120, []) == [0]
