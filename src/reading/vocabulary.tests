expect words_of("**Same** here, I’m on v2.1.0!") == ["same", "here", ",", "im", "on", "v2.1.0"]
expect words_of("+1👍🏽 :+1:") == ["+1", "👍", "+1"]
expect words_of("- @acme/ui@2.1.0 (Chrome/Mac)") == ["acme", "ui", "2.1.0", "chrome", "mac"]
expect words_of("https://example.com/windows") == ["https", "//example.com/windows"]

expect look_up(words_of("not fixed yet")) == (some(:persistence), 2)
expect look_up(words_of("not on Linux")) == (some(:doubt), 1)
expect look_up(words_of("Mac OS X")) == (some(:platform("macOS")), 3)
expect look_up(words_of("edge case")) == (none, 2)
expect look_up(words_of("dropdown")) == (none, 1)

test "every phrase is found as it's written" {
  for phrase, meaning in meanings {
    words = words_of(phrase)
    expect look_up(words) == (meaning, words.size)
  }
}

test "no phrase has two meanings" {
  lists = [
    agreement,
    persistence,
    courtesy,
    thanks,
    doubt,
    asking,
    filler,
    false_platforms,
    platforms.replace("\n", ","),
  ]
  phrases = lists.join(",").split(',').map(phrase => phrase.trim().lower_ascii())
  expect Set.of(phrases).size == phrases.size
}
