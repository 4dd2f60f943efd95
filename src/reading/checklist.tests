expect unticked_text(each("- [ ] iOS", "\t * [ ]iOS ")) == "iOS"
expect without_tick(each("- [x] iOS", "  * [X]iOS", "- [x] - [x] iOS")) == "iOS"

test "a line that only looks like an item is left alone" {
  line = each(" - iOS", "[ ] iOS", "-[x] iOS", "- [] iOS", "- [y] iOS", "+ [x] iOS", "a - [ ] iOS")
  expect not is_unticked(line) and without_tick(line) == line
}
