test "a score is set beside the previous one and the best, and a tie isn't a new best" {
  var last: Report? = none, seen = List<(Int?, Int, Bool)>()
  for dry in [500, 500, 600, 0, 550, 600] {
    report =
      Report.of([Outcomes { dry: dry / 2, wet: 7 }, Outcomes { dry: dry / 2, late: 9 }], last)
    expect report.score() == dry
    seen.push((report.previous, report.best, report.is_new_best))
    last = report
  }

  expect seen == [
    (none, 500, true), (500, 500, false), (500, 600, true), (600, 600, false), (0, 600, false),
    (550, 600, false),
  ]
}
