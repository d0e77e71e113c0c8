// How a question's points move.
import ./state { Figure, Line, Side }

pub data Choice { player: Text, side: Side }

pub type Part = setting | choosing

pub data Entry { player: Text, part: Part, points: Int }

// Returns an entry for each choice, and then one for the setter.
pub fn ledger(line: Line, answer: Figure, choices: [Choice]) -> List<Entry> {
  claim result.size == choices.size + 1

  // Each correct chooser takes a point, and each wrong one pays a point.
  claim every i, choice in choices {
    result[i].player == choice.player
      and result[i].part == :choosing
      and (result[i].points == 1) == is_correct(choice.side, line.value, answer)
      and (result[i].points == -1) == is_correct(opposite(choice.side), line.value, answer)
  }

  claim result[choices.size].player == line.setter and result[choices.size].part == :setting

  // No point is ever made or lost, and an exact hit moves none.
  claim result.sum(entry => entry.points) == 0
  claim if answer == line.value {
    every entry in result { entry.points == 0 }
  }

  var entries = choices.map(choice => Entry {
    player: choice.player,
    part: :choosing,
    points: points_for(choice.side, line.value, answer),
  })

  taken = entries.sum(entry => entry.points)
  entries.push(Entry { player: line.setter, part: :setting, points: -taken })
  entries
}

fn points_for(side: Side, line: Figure, answer: Figure) -> Int {
  if answer == line { return 0 }
  winner = if answer > line { Side.over } else { Side.under }
  if side == winner { 1 } else { -1 }
}

spec fn is_correct(side: Side, line: Figure, answer: Figure) -> Bool {
  match side {
    :over => answer > line
    :under => answer < line
  }
}

spec fn opposite(side: Side) -> Side {
  if side is :over { :under } else { :over }
}
