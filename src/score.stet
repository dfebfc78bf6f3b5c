// What makes one set of signs better than another, wherever two are compared.
import ./stream { Stream }

// The clearing time, and then the total time, which is everyone's times added up. Less is better.
pub data Score { steps: Int = 0, person_steps: i128 = 0 }

Score is Ordered

// The score of these people alone, if they're out once they've passed.
pub fn Score.of(people: Stream) -> Score {
  Score { steps: people.steps(), person_steps: people.person_steps() }
}

// The score of both groups of people together.
pub fn Score.joined(self, other: Score) -> Score {
  Score { steps: max(@steps, other.steps), person_steps: @person_steps + other.person_steps }
}

// The same with some people's times taken out of the total, since they have further to go. They'll
// come out later than they did, so the clearing time stands.
pub fn Score.without(self, people: Stream) -> Score {
  Score { ..self, person_steps: @person_steps - people.person_steps() }
}
