// SVG doesn't wrap text, so lines are broken here, by an estimate that errs on the wide side.

table em_width(letter: Char) -> F64 {
  'i' or 'j' or 'l' or '’'               => 0.26
  ' ' or '.' or ',' or ':' or 'f' or 't' => 0.3
  'r' or '-' or 'I'                      => 0.4
  'm' or 'w'                             => 0.84
  'M' or 'W'                             => 0.98
  'A'..='Z'                              => 0.74
  else                                   => 0.56
}

fn width_of(text: Str, font_size: F64) -> F64 {
  var ems = 0.0
  for letter in text.chars { ems += em_width(letter) }
  ems * font_size
}

pub fn wrap(text: Str, font_size: F64, width: F64) -> List<Text> {
  var lines = List<Text>(), line = ""
  for word in text.words() {
    longer = if line.is_empty() { "{word}" } else { "{line} {word}" }
    if line.is_empty() or width_of(longer, font_size) <= width {
      line = longer
    } else {
      lines.push(line)
      line = word
    }
  }

  lines + [line]
}

// Uses as many lines as `wrap` would, but evens them out, so that no word is left on its own.
pub fn balance(text: Str, font_size: F64, width: F64) -> List<Text> {
  line_count = wrap(text, font_size, width).size
  var narrowest = width
  while narrowest > 10.0 and wrap(text, font_size, narrowest - 10.0).size == line_count {
    narrowest -= 10.0
  }

  wrap(text, font_size, narrowest)
}

expect wrap("one two three four", 10.0, 70.0) == ["one two three", "four"]
expect balance("one two three four", 10.0, 70.0) == ["one two", "three four"]

test "wrapping loses no word" (text: Text, width: u8) {
  expect balance(text, 11.0, F64(width)).join(" ") == text.words().list().join(" ")
}
