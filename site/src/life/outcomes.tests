test "someone is late however wet they are, and otherwise wet from a quarter soaked" {
  (seconds_left, soaking, counted) = each(
    (0.0, 0.249, Outcomes { dry: 1 }),
    (0.0, 0.25, Outcomes { wet: 1 }),
    (-0.01, 0.0, Outcomes { late: 1 }),
    (-0.01, 1.0, Outcomes { late: 1 }),
  )
  var outcomes = Outcomes {}
  outcomes.count_out(Walker { seconds_left: F32(seconds_left), soaking: F32(soaking) })
  expect outcomes == counted
}
