// Every way that Unicode has of ending a line.
table Ending          | chars: Str {
  unix                | "\n"
  windows             | "\r\n"
  classic_mac         | "\r"
  vertical_tab        | "\u{b}"
  form_feed           | "\u{c}"
  next_line           | "\u{85}"
  line_separator      | "\u{2028}"
  paragraph_separator | "\u{2029}"
}

table Content | chars: Str {
  blank       | " "
  comment     | "# 1 x 90 Block"
  wood        | "wood Red oak"
  piece       | "2 x 720 Door stile"
}

test "each line is read by itself and with its number, however the lines end" (
  written: List<(Content, Ending)>,
) {
  var text = "", wanted = List<Text>()
  for index, (content, ending) in written {
    text.add("{content.chars}{ending.chars}")
    if content is :wood | :piece { wanted.push("{index + 1}: {content.chars}") }
  }

  expect lines(text).map(line => "{line.number}: {line.words.join(" ")}") == wanted
}
