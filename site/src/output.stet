// Writes a handout as text, to copy or to send to an embosser.
import ./cells { Cell, Pattern, as_unicode, no_dots, text_of }
import ./layout { Layout }

// Unicode braille shows as dots in any document. Embossers take ASCII braille, as in a .brf file.
pub table Format | title: Str        | line_end: Str {
  unicode        | "Unicode braille" | "\n"
  ascii          | "ASCII braille"   | "\r\n"
}

const form_feed = "\u{c}"

// The ASCII character for each pattern, in Unicode's order.
const ascii_braille = " A1B'K2L@CIF/MSP\"E3H9O6R^DJG>NTQ,*5<-U8V.%[$+X!&;:4\\0Z7(_?W]#Y)="

fn ascii_of(pattern: Pattern) -> Char { Char(ascii_braille[Int(pattern) - Int(no_dots)]) }

fn line_text(line: [Cell], format: Format) -> Text {
  match format {
    :unicode => as_unicode(line)
    :ascii => text_of(line.map(cell => ascii_of(cell.pattern)))
  }
}

pub fn sheet_text(layout: Layout, index: Int, format: Format) -> Text {
  layout.embossed(index).map(line => line_text(line, format) + format.line_end).join("")
}

// A form feed goes between sheets. There's none after the last, where it might feed out a blank
// one.
pub fn handout_text(layout: Layout, format: Format) -> Text {
  List.filled_by(layout.sheets.size, index => sheet_text(layout, index, format)).join(form_feed)
}
