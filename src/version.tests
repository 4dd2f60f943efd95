fn version(text: Str) -> Version { Version.parse(text) else panic("it isn't a version") }

test "each spelling of a version has the same name" {
  expect version(each("2.0.0", "v2.0.0", "V2.0", "v2", "2.00.0")).name() == "2.0.0"
  expect version("v3.0-RC.1").name() == "3.0.0-rc.1"
}

test "other numbers aren't versions" {
  text =
    each("", "v", "2", "2.", "2.x", "127.0.0.1", "2027-01-09", "1.0-", "1.99999999999999999999")
  expect Version.parse(text) is none
}

test "versions follow the order of semantic versioning" {
  rising = [
    "1.0.0-alpha", "1.0.0-alpha.1", "1.0.0-alpha.beta", "1.0.0-beta.2", "1.0.0-beta.11", "1.0.0",
    "1.9.0", "1.10.0", "2.0.0",
  ]
  (a, b) = (each(0..rising.size), each(0..rising.size))
  expect version(rising[a]).is_at_least(version(rising[b])) == (a >= b)
}

test "a version's name reads back" (major: u64, minor: u8, build: u8?) {
  parsed = version(if build is some(n) { "v{major}.{minor}-rc.{n}" } else { "{major}.{minor}" })
  expect Version.parse(parsed.name()) == parsed
}

test "the longest version's name reads back" {
  longest = version("v1-{"a".repeat(58)}")
  expect Version.parse(longest.name()) == longest
  expect Version.parse("v1-{"a".repeat(59)}") is none
}
