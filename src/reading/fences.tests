import server/scenarios
import ../scenes { open_issue, people, rows, say, sign_up, with_server }
import ./bodies { crash, facts_of, parts_of }
import ./comment_text { Findings, Parts, separate }

test "code is prose, unless it only lists facts" {
  expect separate("```\n> opacity: 0.5\n```", "")
    == Findings { parts: Parts { prose: ["> opacity: 0.5"] } }
  expect parts_of("```\nVersion: 2.1.0\n\nOS: Linux\n```")
    == Parts { agreement: ["Version: 2.1.0", "OS: Linux"] }
}

test "a line that only looks like a fence or a quote is prose" {
  line = each("```set strict mode```", ">=2.1.0")
  expect parts_of("+1\n{line}").prose == [line]
}

table Label | written: Str {
  bare      | ""
  letters   | "js"
  spaced    | " js"
  digits    | "json5"
  signs     | "c++"
  framework | "vue"
  unknown   | "shell-transcript"
  titled    | "js title=\"a.js\""
}

type FenceSize = Int where 3 <= it <= 6

// As in Markdown, a block ends at a fence of the same mark that's at least as long as its first.
test "however a block is fenced, its code reports nothing, and the text around it does" (
  uses_tildes: Bool,
  size: FenceSize,
  label: Label,
  closes_longer: Bool,
) {
  (mark, other) = if uses_tildes { ("~", "`") } else { ("`", "~") }
  closing = mark.repeat(if closes_longer { size + 1 } else { size })
  code = "target: Edge\n{mark.repeat(size - 1)}\nChrome\n{other.repeat(size)}\n3.0.0"
  body = "On iOS\n{mark.repeat(size)}{label.written}\n{code}\n{closing}\nSame on 2.1.0"
  expect facts_of(body) == facts_of("iOS\n2.1.0")
}

test "what's typed on a fence's line is read as the block's first line" {
  (mark, text) = (each("```", "~~~ "), each("Firefox", "zoomed", "2.1.0", crash))
  closing = mark.trim()
  expect separate("{mark}{text}\n{closing}", "") == separate("{mark}\n{text}\n{closing}", "")
}

test "a block that starts on a fence's line may end on one" {
  expect facts_of("```{crash}```\nSame on 2.1.0") == facts_of("{crash}\nSame on 2.1.0")
}

test "code counts nobody, and the report after it does" with scenarios {
  with_server(() => {
    _ = open_issue(
      sign_up("ann"),
      "```json5\ntarget: \"Firefox\"\n```\nIt jumps on 2.0.0 in Safari",
    )
    expect rows() == ["2.0.0 1: Safari 1"]
    expect say(sign_up("bob"), "Same on Firefox").text_at("shown_for") == "new_facts"
  })
}

test "a platform that's typed on a fence's line isn't lost" with scenarios {
  with_server(() => {
    _ = open_issue(sign_up("ann"), "The menu jumps on 2.0.0")
    expect say(sign_up("bob"), "Same on\n```Firefox\n2.0.0\n```").json_at("folded") == "false"
    expect people("?version=2.0.0&platform=Firefox") == `["bob"]`
  })
}
