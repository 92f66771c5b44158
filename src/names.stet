// Finds a name that a table lists twice.

// The position of the first name that repeats an earlier one.
pub fn find_repeat(names: [Text]) -> Size? {
  claim (result is none) == every j in 0..names.size {
    every i in 0..j { names[i] != names[j] }
  }

  var seen = Set<Text>()
  for at, listed in names {
    invariant every name: Text {
      seen.has(name) == any i in 0..at { names[i] == name }
    }

    if seen.has(listed) { return at }
    seen.add(listed)
  }

  none
}

pub fn are_distinct(names: [Text]) -> Bool {
  claim result == every j in 0..names.size {
    every i in 0..j { names[i] != names[j] }
  }

  find_repeat(names) is none
}
