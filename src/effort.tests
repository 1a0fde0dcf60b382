test "work runs out past its limit, unless nothing has been found short of the least length" {
  effort = Effort { max_work: 100, min_length: 4 }
  expect not effort.is_used_up(100, each(3, 4), has_run: each(false, true))
  expect not effort.is_used_up(101, 3, has_run: false)
  expect effort.is_used_up(101, 3, has_run: true) and effort.is_used_up(101, 4, has_run: false)
}
