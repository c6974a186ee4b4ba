// Splits a recipe's text, which may have been pasted from anywhere, into plain lines and words.
import unicode

// Whatever shows as a new line has to be one, or a comment could hide the ingredient below it.
pub fn split_lines(text: Str) -> List<Text> {
  var plain = copy text.trim_prefix("\u{feff}")
  for ending in ["\r\n", "\r", "\u{b}", "\u{c}", "\u{85}", "\u{2028}", "\u{2029}"] {
    plain = plain.replace(ending, "\n")
  }

  plain.lines().map(line => copy line)
}

// Recipes that are pasted from the web often have no-break or thin spaces.
pub fn split_words(text: Str) -> List<Text> { unicode.words(text).map(word => copy word) }

// Writes each +- and +/- as ±. In a pasted one, the - may be a typeset minus, hyphen or dash.
pub fn mark_tolerance(line: Str) -> Text {
  var marked = copy line
  for minus in "-\u{2212}\u{2010}\u{2011}\u{2012}\u{2013}\u{2014}\u{2015}".chars {
    marked = marked.replace("+/{minus}", "±").replace("+{minus}", "±")
  }

  marked
}
