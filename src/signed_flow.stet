// Checks a flow against a set of signs, without trusting the code that worked it out.
import ./evacuation { Move }
import ./signs { Sign, Signs }

// Whoever leaves a place takes the passage that its sign points along.
pub spec fn keeps_to(signs: Signs, moves: [Move]) -> Bool {
  every move in moves {
    move.from < signs.at.size
      and signs.at[move.from] is some(sign)
      and sign.passage == move.passage
      and sign.to == move.to
  }
}

pub fn is_kept_to(signs: Signs, moves: [Move]) -> Bool {
  claim result == keeps_to(signs, moves)

  moves.all(
    move => move.from < signs.at.size
      and signs.at[move.from] == Sign { passage: move.passage, to: move.to }
  )
}
