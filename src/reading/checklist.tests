expect after_unticked_box(each("- [ ] iOS", "\t * [ ]iOS ", "[ ] iOS", "- [] iOS")) == "iOS"

expect without_tick(each("- [x] iOS", "  * [X]iOS", "- [x] - [x] iOS", "-[x] iOS", "+ [x] iOS"))
  == "iOS"

test "a line that doesn't begin with a box is left alone" {
  line = each(" - iOS", "- [y] iOS", "a - [ ] iOS", "1 [ ] iOS", ". [ ] iOS", "[xx] iOS", "- [")
  expect not begins_with_unticked_box(line) and without_tick(line) == line
}
