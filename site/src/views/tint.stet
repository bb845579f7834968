// The class that gives an element a shop's color. Without one, it's the color of thatch.
pub fn tint(color: Int?) -> HtmlName {
  if color is some(number) { "tint-{number}" } else { "untinted" }
}
