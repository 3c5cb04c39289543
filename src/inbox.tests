// src/main.tests has the watcher's other tests. These are for a sender who is another user.
test "if the system won't say who has a file open, its latest event decides" {
  is_quiet = each(false, true)
  expect is_complete(none, :finished, is_quiet)
  expect not is_complete(none, :under_way, is_quiet)
  expect is_complete(none, :unknown, is_quiet) == is_quiet
}
