// Versions of the library, in the order that semantic versioning gives them.
import server/store

const longest_name = 64  // A name is used as a key in the store.

// `prerelease` is "" for a full release.
pub type Version { major: u64, minor: u64, patch: u64, prerelease: Text }
pub Version is store.Row

// Reads "2.1.0", "v2.1" or "3.0.0-beta.2". A number that's left out is 0. One number alone is a
// version only after a "v".
pub fn Version.parse(text: Str) -> Version? {
  lower = text.lower_ascii()
  (release, prerelease) = lower.trim_prefix("v").cut('-')
  if prerelease is some(labels) and not labels.split('.').all(is_label) { return none }

  var numbers = List<u64>()
  for digits in release.split('.') { numbers.push(try digits.to_u64()) }

  if numbers.size == 1 and not lower.starts_with("v") { return none }
  while numbers.size < 3 { numbers.push(0) }

  [major, minor, patch] = numbers else return none
  version = Version { major, minor, patch, prerelease: prerelease else "" }
  if version.name().size <= longest_name { version } else { none }
}

fn is_label(text: Str) -> Bool {
  not text.is_empty() and text.bytes.all(c => c.is_letter() or c.is_digit() or c == '-')
}

// The one spelling that all ways of writing this version share.
pub fn Version.name(self) -> Text {
  release = "{@major}.{@minor}.{@patch}"
  if @prerelease.is_empty() { release } else { "{release}-{@prerelease}" }
}

// The version that `name` came from.
pub fn Version.named(name: Str) -> Version {
  Version.parse(name) else panic("a version's name reads back")
}

// A key that sorts older versions first.
pub fn Version.rank(self) -> (u64, u64, u64, Bool, List<(Bool, u64, Text)>) {
  (@major, @minor, @patch, @prerelease.is_empty(), @prerelease.split('.').map(label_rank))
}

// Numbers go by their value, and before words.
fn label_rank(label: Str) -> (Bool, u64, Text) {
  if label.to_u64() is some(number) { (false, number, "") } else { (true, 0, label) }
}

pub fn Version.is_at_least(self, other: Version) -> Bool {
  // The first number that differs decides.
  claim if @major != other.major {
    result == (@major > other.major)
  } else if @minor != other.minor {
    result == (@minor > other.minor)
  } else if @patch != other.patch {
    result == (@patch > other.patch)
  } else if @prerelease.is_empty() or other.prerelease.is_empty() {
    result == @prerelease.is_empty()  // A release comes after its own prereleases.
  }

  claim if self == other { result }

  @rank() >= other.rank()
}
