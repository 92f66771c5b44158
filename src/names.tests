test "the first name that repeats is found where it's repeated" {
  expect find_repeat(["a", "b", "b", "a"]) == 2
  expect find_repeat(["a", "A", "a "]) is none
  expect find_repeat([]) is none
}
