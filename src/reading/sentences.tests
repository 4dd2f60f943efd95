import server/scenarios
import ../samples { short_name }
import ../scenes { facts_at, open_issue, people, rows, say, sign_up, with_issue, with_server }
import ./bodies { facts_of }

fn sentence(text: Str) -> Sentence { read(text, "@acme/ui") }

fn facts_in(text: Str) -> List<Text> { sentence(text).facts.map(short_name) }

expect split("Same on 2.1.0. Any news?  Thanks! ") == ["Same on 2.1.0.", "Any news?", "Thanks!"]
expect split(each("", " ")).is_empty()

test "agreement is stock" {
  text = each(
    "+1",
    "👍👍",
    "Me too!",
    "I'm having the exact same issue",
    "Still not fixed, any update?",
    "Same but on Linux",
  )
  expect sentence(text).is_stock and sentence(text).agrees
}

test "courtesies and bare facts are stock" {
  expect sentence(
    each("Thanks!", "Any updates on this?", "- **OS:** Windows 11", "v2.1.0")
  ).is_stock
}

test "anything else is prose" {
  text = each(
    "Same, but only in a modal",
    "Not the same issue",
    "-1",
    "👎",
    "It is",
    "我也是",
    "Works on 2.1.0",
    "Same on Windows?",
    "Same on <2.1.0",
    "Same on latest",
    "Same as #12",
  )
  expect not sentence(text).is_stock
}

test "a number after a platform is that platform's version" {
  expect facts_in("Same on 2.1, OS X 14.0")
    == ["version 2.1.0", "platform macOS", "platform_version macOS 14"]
  expect facts_in("@acme/ui@2.1.0 with react@18.2.0")
    == ["version 2.1.0", "platform React", "platform_version React 18.2"]
  expect facts_in("Node version: 20.11.0") == ["platform Node.js", "platform_version Node.js 20.11"]
  expect facts_in("React 19.0.0-rc.1") == ["platform React", "platform_version React 19.0.0-rc.1"]
  expect facts_in("Chrome/Firefox +1") == ["platform Chrome", "platform Firefox"]
}

test "prose can report facts" {
  expect facts_in("On 2.1 the menu jumps in Safari") == ["version 2.1.0", "platform Safari"]
  expect facts_in("An edge case, at https://example.com/windows/2.1.0").is_empty()
}

test "a fact that works, or that's asked about, is only mentioned" {
  expect facts_in("Fixed in 2.1.0") == ["?version 2.1.0"]
  expect facts_in("Works on Chrome, Firefox and Edge")
    == ["?platform Chrome", "?platform Firefox", "?platform Edge"]
  expect facts_in("On Chrome, I can't reproduce it") == ["?platform Chrome"]
  expect facts_in("Does it happen on Windows, or Linux?")
    == ["?platform Windows", "?platform Linux"]
  expect facts_in("Works on 2.0.0 but broken on 2.1.0") == ["?version 2.0.0", "version 2.1.0"]
  expect facts_in("Same on 2.1.0, any update?") == ["version 2.1.0"]
}

test "a number that may not be the library's version is only mentioned" {
  expect facts_in("Same with webpack 5.88.0") == ["?version 5.88.0"]
  expect facts_in("It hangs for 2.5 seconds") == ["?version 2.5.0"]
}

test "what a bar, a slash, a bracket or a dash keeps apart is read apart" {
  (left, right) = each(
    ("Chrome", "OS: Windows 11"),
    ("Chrome", "OS X"),
    ("Mac", "OS X 14"),
    ("Firefox not", "working on Linux"),
    ("React", "Native"),
    ("iOS on the", "Edge"),
  )
  (between, after) = each((" | ", ""), ("|", ""), ("/", ""), (" / ", ""), (" (", ")"), (" - ", ""))
  expect sentence("{left}{between}{right}{after}") == sentence("{left} and {right}")
}

expect facts_in(each("Safari (17.2)", "Safari/17.2", "| Safari | 17.2 |"))
  == ["platform Safari", "platform_version Safari 17.2"]

expect facts_in("Same on Ubuntu 22.04") == ["platform Ubuntu", "platform_version Ubuntu 22.04"]

test "a platform's version is named as it's written, without zeros at its end" (
  major: u8,
  minor: u8,
  is_padded: Bool,
  ends_in_zero: Bool,
) {
  written = "{major}.{Int(minor).zero_pad(if is_padded { 2 } else { 1 })}"
  name = if minor == 0 { "{major}" } else { written }
  expect facts_in("iOS {written}{if ends_in_zero { ".0" } else { "" }}")
    == ["platform iOS", "platform_version iOS {name}"]
}

test "a browser and a system on one line aren't read as one name" with scenarios {
  with_server(() => {
    _ = open_issue(sign_up("ann"), "It jumps on 2.0.0.\nBrowser: Chrome | OS: Windows 11")
    expect rows() == ["2.0.0 1: Chrome 1, Windows 1"]
    expect say(sign_up("bob"), "Same on ChromeOS").text_at("shown_for") == "new_facts"
  })
}

test "however it's worded, thanks for a version don't report it" {
  thanks = each("Thanks", "Thank you", "Thx", "Cheers", "Thanks in advance", "🙏")
  to = each("", " all", ", team,")
  (before, after) = each(("", ""), ("", " 👍"), ("+1\n", ""), ("Same here, ", "!"))
  expect facts_of("{before}{thanks}{to} for version 2.1.0{after}")
    == facts_of("2.1.0").map(Fact.as_mention)
  expect facts_of("{before}{thanks}{to} same for 2.1.0{after}") == facts_of("2.1.0")
}

test "what someone is thanked for is only mentioned, and a report may follow" with scenarios {
  with_issue(cast => {
    thanks = say(cast.cyd, "Thanks for the iOS build, same on Firefox")
    expect facts_at(thanks) == ["?platform iOS", "platform Firefox"]
    expect people("?platform=iOS") == "[]" and people("?platform=Firefox") == `["cyd"]`
  })
}
