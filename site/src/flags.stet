// Finds the characters that have no braille sign here.
import unicode
import ./cells { text_of }
import ./signs { is_supported }
import ./typed_text { Extract, lines_of }

// Unsupported characters that stand together, such as a word in Hindi, and each place where they
// do.
pub data Flag {
  key text: Text,
  places: List<Extract>,
  // Whether any of those places comes straight after a digit.
  follows_digit: Bool = false,
}

fn unsupported_runs(chars: [Char], line: Int) -> List<Extract> {
  claim every run in result { run.line == line and 0 <= run.from < run.to <= chars.size }
  claim every column in 0..chars.size {
    is_supported(chars[column]) != (any run in result { run.from <= column < run.to })
  }

  var runs = List<Extract>(), from = 0
  while from < chars.size {
    var to = from
    while to < chars.size and not is_supported(chars[to]) { to += 1 }
    if to > from { runs.push(Extract { line, from, to }) }
    from = max(to, from + 1)
  }

  runs
}

spec fn covers(place: Extract, line: Int, column: Int) -> Bool {
  place.line == line and place.from <= column < place.to
}

pub spec fn is_flagged(flags: [Flag], line: Int, column: Int) -> Bool {
  any flag in flags {
    any place in flag.places { covers(place, line, column) }
  }
}

// Whether `text` is what was typed at this place, and none of it has a sign.
spec fn is_unsupported_at(lines: [List<Char>], place: Extract, text: Str) -> Bool {
  opaque

  chars = lines.get(place.line) else return false
  0 <= place.from < place.to <= chars.size
    and utf8_chars(text) == chars[place.from..place.to].map(char => Int(char))
    and (every column in place.from..place.to { not is_supported(chars[column]) })
}

pub fn find_flags(text: Str) -> List<Flag> {
  claim every line, chars in lines_of(text) {
    every column, char in chars { is_flagged(result, line, column) != is_supported(char) }
  }

  claim every flag in result {
    flag.places.size > 0
      and (every place in flag.places { is_unsupported_at(lines_of(text), place, flag.text) })
  }

  lines = lines_of(text)
  var found = Map<Text, List<Extract>>()
  for line, chars in lines {
    invariant every done in 0..line {
      every column, char in lines[done] { is_supported(char) or is_found(found, done, column) }
    }

    runs = unsupported_runs(chars, line)
    for at, run in runs {
      invariant are_all_unsupported(found, lines)
      invariant every done in runs[..at] {
        every column in done.from..done.to { is_found(found, line, column) }
      }

      add_place(edit found, text_of(chars[run.from..run.to]), run)
    }
  }

  flags = found.map((run, places) => Flag {
    text: run,
    places,
    follows_digit: places.any(place => is_after_digit(lines, place)),
  })

  prove every line: Int {
    every column: Int {
      if is_found(found, line, column) { is_flagged(flags, line, column) }
    }
  }

  prove every flag in flags {
    every place in flag.places { is_unsupported_at(lines, place, flag.text) }
  }

  flags
}

fn is_after_digit(lines: [List<Char>], place: Extract) -> Bool {
  place.from > 0 and lines[place.line][place.from - 1].is_digit()
}

type Found = Map<Text, List<Extract>>

spec fn is_found(found: Found, line: Int, column: Int) -> Bool {
  opaque

  any _, places in found {
    any place in places { covers(place, line, column) }
  }
}

spec fn are_all_unsupported(found: Found, lines: [List<Char>]) -> Bool {
  every text, places in found {
    places.size > 0 and (every place in places { is_unsupported_at(lines, place, text) })
  }
}

fn add_place(edit found: Found, text: Str, place: Extract) {
  claim found.get(text) == ((old found).get(text) else []) + [place]
  claim every other: Text { other == text or found.get(other) == (old found).get(other) }
  claim every line: Int {
    every column: Int {
      if is_found(old found, line, column) or covers(place, line, column) {
        is_found(found, line, column)
      }
    }
  }

  found.get_or_insert(text, []).push(place)
}

// The characters as they can be shown, since some of them are invisible.
pub fn Flag.name(self) -> Text {
  if not @text.chars.all(is_hidden) { return @text }
  "hidden " + @text.chars.list().map(char => "U+{Int(char).hex(4).upper_ascii()}").join(" ")
}

fn is_hidden(char: Char) -> Bool {
  unicode.is_default_ignorable(char) or is_control_or_odd_space(char)
}

pub fn is_control_or_odd_space(char: Char) -> Bool {
  is_control = char < ' ' or char is '\u{7f}'..='\u{9f}'
  is_control or char is '\u{1680}' | '\u{2028}' | '\u{2029}' | '\u{205f}' | '\u{3000}'
}
