import ./folding
import ./samples { correct_by, open_by, post_by }

fn is_folded_reply(edit state: State, body: Str) -> Bool {
  post_by(edit state, "bo", body)
  (id, comment) = state.comments.all().reversed().limit(1).to_list()[0]
  folding.is_folded(state.comments, id, comment)
}

test "a quote of the thread is folded" {
  var state = State {}
  open_by(edit state, "ann", "The menu jumps. It's odd.\n```\nopen(\n  menu)\n```")
  quote = each("> The menu jumps.", "> > It's odd.\n> +1", "> ```\n> open(\n>   menu)\n> ```")
  expect is_folded_reply(edit state, "{quote}\nMe too")
}

test "a quote of the thread is folded with its hints" {
  var state = State {}
  open_by(
    edit state,
    "ann",
    "It jumps <!-- when? --> in a modal.\nBrowser: <!-- e.g. Chrome --> Safari",
  )
  quote = each("> It jumps <!-- when? --> in a modal.", "> Browser: <!-- e.g. Chrome --> Safari")
  expect is_folded_reply(edit state, "{quote}\nMe too")
}

test "a quote of anything else is shown" {
  var state = State {}
  open_by(edit state, "ann", "The menu jumps.")
  quote = each(
    "> ResizeObserver loop limit exceeded",
    "> acme-ui=2.5.0",
    "> ```\n> \"acme-ui\": \"^2.6.0\"\n> ```",
    "> The menu jumps. Only when zoomed.",
  )
  expect not is_folded_reply(edit state, "{quote}\nMe too")
}

test "a quote from beyond the search's budget is shown" {
  var state = State {}
  open_by(edit state, "ann", "The menu jumps.")
  for n in 0..1_100 { post_by(edit state, "ann", "Idea {n}") }
  expect is_folded_reply(edit state, "> Idea 900")
    and not is_folded_reply(edit state, "> Idea 1099")
}

test "corrections neither hide a comment's prose from the search, nor use up its budget" {
  var state = State {}
  open_by(edit state, "ann", "The menu jumps.")
  for number in 2..1_100 {
    post_by(edit state, "ann", "+1")
    correct_by(edit state, "olive", (1, number), has_prose: true)
  }

  post_by(edit state, "ann", "Only when zoomed")
  correct_by(edit state, "olive", (1, 1_100), has_prose: false)
  expect is_folded_reply(edit state, "> Only when zoomed")
}
