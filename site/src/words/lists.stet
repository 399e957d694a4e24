// How a sentence lists several things.
pub fn with_and(items: [Text]) -> Text {
  if items.size < 2 { return items.join("") }
  "{items[..items.size - 1].join(", ")} and {items[items.size - 1]}"
}

expect with_and(["a"]) == "a" and with_and(["a", "b", "c"]) == "a, b and c"
