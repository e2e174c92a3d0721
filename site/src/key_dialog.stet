// A key to the dots, for a teacher who doesn't read braille.
import widgets/dialog
import ./braille { translate }
import ./braille_line { BrailleLine }
import ./cells { Cell }
import ./wrapping { continuation_sign }

const lessons = [
  ("Asha", "A capital sign comes before a capital letter."),
  ("TRUE", "Two announce a whole word in capitals."),
  ("I AM OK", "Three announce three words or more, and two cells end them."),
  ("32", "Digits borrow the cells of a to j, after a number sign."),
  ("3b", "So a letter sign keeps this from reading as 32."),
  ("______", "A blank takes two cells."),
  ("b__k", "Up to four underscores that touch a letter are a blank each."),
  ("₹", "A full cell stands in for a character that has no sign here."),
]

pub view KeyDialog(on.close) {
  <dialog.Sheet side={:right} class="key" aria-labelledby="key-title" on.close={on.close()}>
    <header>
      <h2 id="key-title">"Reading the dots"</h2>
      <button class="ghost" on.click={on.close()}>"Close"</button>
    </header>
    <p>
      "This is uncontracted Unified English Braille. The tinted cells have no letter in print, but they take up room on the line."
    </p>
    <dl>
      for (example, meaning) in lessons key example {
        <dt><Example print={example}/></dt>
        <dd>{meaning}</dd>
      }
      <dt><Example print="extra" is_divided={true}/></dt>
      <dd>"A word that’s too long for a line goes on in the next."</dd>
    </dl>
    <h3>"The alphabet and the digits"</h3>
    <div class="alphabet">
      <Example print="abcdefghijklm"/>
      <Example print="nopqrstuvwxyz"/>
      <Example print="1234567890"/>
    </div>
  </dialog.Sheet>
}

view Example(print: Str, is_divided: Bool = false) {
  sign = Cell { pattern: continuation_sign, role: :continuation_sign, column: print.size }
  cells = translate(print.chars.list()) + (if is_divided { [sign] } else { [] })

  <div class="example" style.--cells={cells.size}>
    <BrailleLine cells={cells} width={cells.size}/>
  </div>
}
