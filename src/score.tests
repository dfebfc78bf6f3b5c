test "a shorter clearing time wins, and the total time only breaks a tie" {
  expect Score { steps: 9, person_steps: 500 } < Score { steps: 10, person_steps: 20 }
  expect Score { steps: 10, person_steps: 19 } < Score { steps: 10, person_steps: 20 }
}
