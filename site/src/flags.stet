// Finds the characters that have no braille sign here, and what could be typed in their place.
import unicode
import ./cells { text_of }
import ./outline { Extract, lines_of }
import ./signs { is_letter, is_supported }

// Unsupported characters that stand together, such as a word in Hindi, and each place where they
// do.
pub data Flag { key text: Text, places: List<Extract> }

fn unsupported_runs(chars: [Char], line: Int) -> List<Extract> {
  claim every run in result { run.line == line and 0 <= run.from < run.to <= chars.size }
  claim every column in 0..chars.size {
    is_supported(chars[column]) != (any run in result { run.from <= column < run.to })
  }

  var runs = List<Extract>(), from = 0
  while from < chars.size {
    invariant 0 <= from <= chars.size
    invariant every run in runs { run.line == line and 0 <= run.from < run.to <= from }

    var to = from
    while to < chars.size and not is_supported(chars[to]) { to += 1 }
    if to > from { runs.push(Extract { line, from, to }) }
    from = max(to, from + 1)
  }

  runs
}

pub fn find_flags(text: Str) -> List<Flag> {
  var found = Map<Text, List<Extract>>()
  for line, chars in lines_of(text) {
    for run in unsupported_runs(chars, line) {
      found.get_or_insert(text_of(chars[run.from..run.to]), []).push(run)
    }
  }

  found.map((run, places) => Flag { text: run, places })
}

// The characters as they can be shown, since some of them are invisible.
pub fn Flag.name(self) -> Text {
  if not @text.chars.all(is_hidden) { return @text }
  "hidden " + @text.chars.list().map(char => "U+{Int(char).hex(4).upper_ascii()}").join(" ")
}

// Supported text that says the same, if there is any. It's empty if they can simply be removed.
pub fn Flag.replacement(self) -> Text? {
  var plain = ""
  for char in @text.chars { plain.add(try plain_form(char)) }
  plain
}

// `text` is what this flag was found in.
pub fn Flag.mend(self, text: Str) -> Text { text.replace(@text, @replacement() else return text) }

fn is_hidden(char: Char) -> Bool { unicode.is_default_ignorable(char) or is_break(char) }

fn is_break(char: Char) -> Bool { char < ' ' or char is '\u{2028}' | '\u{2029}' | '\u{3000}' }

fn is_accent(char: Char) -> Bool { char is '\u{300}'..='\u{333}' }

fn plain_form(char: Char) -> Text? {
  if is_break(char) { return " " }
  if is_hidden(char) or is_accent(char) { return "" }
  if written_out(char) is some(words) { return words }
  base = unicode.nfd("{char}").chars.list()[0]
  if is_letter(base) { "{base}" } else { none }
}

// A fraction begins with a space, or "1½" would turn into "11/2".
table written_out(char: Char) -> Str? {
  '₹' or '₨' => "Rs "
  '½'        => " 1/2"
  '¼'        => " 1/4"
  '¾'        => " 3/4"
  '`' or '´' => "'"
  '।'        => "."
  '●' or '▪' => "•"
  else       => none
}
