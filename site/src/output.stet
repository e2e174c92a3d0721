// Writes a handout as text, to copy or to send to an embosser.
import ./cells { Cell, Pattern, as_unicode, no_dots, text_of }
import ./layout { Layout }
import ./paper { Paper }

// Unicode braille shows as dots in any document. Embossers take ASCII braille, as in a .brf file.
pub table Format | title: Str        | line_end: Str {
  unicode        | "Unicode braille" | "\n"
  ascii          | "ASCII braille"   | "\r\n"
}

const form_feed = "\u{c}"

// The ASCII character for each pattern, in Unicode's order.
const ascii_braille = " A1B'K2L@CIF/MSP\"E3H9O6R^DJG>NTQ,*5<-U8V.%[$+X!&;:4\\0Z7(_?W]#Y)="

fn ascii_of(pattern: Pattern) -> Char {
  claim ' ' <= result <= '_'

  Char(ascii_braille[Int(pattern) - Int(no_dots)])
}

// An embosser can tell any two cells apart.
pub proof fn ascii_is_unambiguous(one: Pattern, other: Pattern) {
  claim (ascii_of(one) == ascii_of(other)) == (one == other)
}

// Whether an embosser, which has only the text, can fit it on a side. Every line has been ended,
// and every character but a carriage return takes a cell.
spec fn fits(side: [u8], paper: Paper) -> Bool {
  opaque

  lines = side.parts('\n')
  1 <= lines.size <= paper.height + 1
    and lines[lines.size - 1].is_empty()
    and (every line in lines { utf8_chars(line).count(code => code != '\r') <= paper.width })
}

// Whether a side's text has just these lines, with a character for each cell.
spec fn has_lines(side: [u8], lines: [List<Cell>], format: Format) -> Bool {
  opaque

  written = side.parts('\n')
  written.size == lines.size + 1
    and written[lines.size].is_empty()
    and (every at, line in lines {
      utf8_chars(written[at])
        == codes_of(line, format) + (if format == :ascii { [Int('\r')] } else { [] })
    })
}

spec fn codes_of(line: [Cell], format: Format) -> [Int] {
  line.map(cell => if format == :ascii { Int(ascii_of(cell.pattern)) } else { Int(cell.pattern) })
}

fn line_text(line: [Cell], format: Format) -> Text {
  claim utf8_chars(result) == codes_of(line, format)
  claim every byte in result.bytes { byte >= ' ' }

  match format {
    :unicode => as_unicode(line)
    :ascii => text_of(line.map(cell => ascii_of(cell.pattern)))
  }
}

pub fn side_text(layout: Layout, index: Int, format: Format) -> Text {
  require 0 <= index < layout.sides.size
  claim has_lines(result, layout.embossed(index), format)
  claim fits(result, layout.paper)
  claim not result.bytes.has('\u{c}')

  lines = layout.embossed(index)
  var text = ""
  for at, line in lines {
    // The text so far has just the lines so far.
    invariant has_lines(text, lines[..at], format) and not text.bytes.has('\u{c}')

    words = line_text(line, format)
    proof has_one_more_line(text, lines, at, words, format)
    text.add(words + format.line_end)
  }

  proof short_lines_fit(text, lines, format, layout.paper)
  text
}

// A form feed goes between sides. There's none after the last, where it might feed out a blank
// one.
pub fn handout_text(layout: Layout, format: Format) -> Text {
  claim every side in result.parts('\u{c}') { fits(side, layout.paper) }
  claim result.parts('\u{c}').size == max(layout.sides.size, 1)
  claim every index in 0..layout.sides.size {
    has_lines(result.parts('\u{c}')[index], layout.embossed(index), format)
  }

  List.filled_by(layout.sides.size, index => side_text(layout, index, format)).join(form_feed)
}

proof fn has_one_more_line(side: [u8], lines: [List<Cell>], at: Int, words: Str, format: Format) {
  require 0 <= at < lines.size and has_lines(side, lines[..at], format)
  require utf8_chars(words) == codes_of(lines[at], format) and not words.bytes.has('\n')
  claim has_lines(side + (words + format.line_end), lines[..at + 1], format)

  ending = if format == :ascii { "\r" } else { "" }
  line = words + ending
  utf8_chars_join(words, ending)
  prove side + (words + format.line_end) == side + line + ['\n'] + ""
  parts_join(side + line, '\n', "")
  fills_last_line(side, line)
}

proof fn fills_last_line(side: [u8], line: [u8]) {
  require not line.has('\n')

  spec written = side.parts('\n')
  claim written.size > 0
  claim (side + line).parts('\n')
    == written[..written.size - 1] + [written[written.size - 1] + line]
}

proof fn short_lines_fit(side: [u8], lines: [List<Cell>], format: Format, paper: Paper) {
  require has_lines(side, lines, format)
  require lines.size <= paper.height and (every line in lines { line.size <= paper.width })
  claim fits(side, paper)
}
