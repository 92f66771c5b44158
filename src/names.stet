// Tells whether a table lists a name twice.

pub fn are_distinct(names: [Text]) -> Bool {
  claim result == every j in 0..names.size {
    every i in 0..j { names[i] != names[j] }
  }

  var seen = Set<Text>()
  for at, listed in names {
    invariant every name: Text {
      seen.has(name) == any i in 0..at { names[i] == name }
    }

    if seen.has(listed) { return false }
    seen.add(listed)
  }

  true
}
