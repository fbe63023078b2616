test "shifts add up, and part of a period counts for nothing by itself" {
  shifts = roster.parse(
    "start,end,staff\n20:00-1d,21:44-1d,1\n21:01-1d,22:00-1d,10\n21:16-1d,21:44-1d,100"
  )
  expect count_by_period(shifts)[..5] == [1, 11, 10, 10, 0]
}
