// What needs the teacher's attention: characters that have no braille, and trims that save paper.
import icons { Icon }
import widgets/toasts
import ./cells { text_of }
import ./cursor
import ./desk
import ./flags { Flag }
import ./replacements
import ./settings
import ./shelf { Handout }
import ./text_field { rewrite }
import ./trims { Saving, Trim }
import ./typed_text { Extract }

pub view Advice() {
  <div class="advice">
    <Flags/>
    if desk.savings.first() is some(easiest) {
      <Savings easiest={easiest}/>
    } else if not desk.laid_out.sides.is_empty() {
      <LastSheet used={desk.laid_out.rows_on_last_sheet()}/>
    }
  </div>
}

view Flags() {
  var mended = Handout { id: "", text: "" }

  action mend(flag: Flag) {
    restart if running

    before = copy desk.text
    @mended = Handout { id: desk.open_id, text: replacements.mend(before, flag) }
    rewrite(@mended.text)
    if await toasts.show_with_button("Replaced {flag.name()}", "Undo") { rewrite(before) }
  }

  // Once the text has changed again, going back would lose that work. In another handout, it would
  // bring in a text which that one never had.
  task withdraw_undo {
    run while desk.text != @mended.text or desk.open_id != @mended.id

    mend.stop()
  }

  count = desk.flagged.sum(flag => flag.places.size)

  if count > 0 {
    <section class="flags">
      <h2>
        <Icon name={icons.triangle_alert}/>"No braille sign in {count.with_noun("place", "places")}"
      </h2>
      <ul tabindex="-1">
        for flag in desk.flagged { <FlagItem flag={flag} on.mend={mend(flag)}/> }
      </ul>
    </section>
  }
}

view FlagItem(flag: Flag, on.mend) {
  <li>
    <p>
      <mark>{flag.name()}</mark>
      if flag.places.size > 1 { " {flag.places.size} times" }
    </p>
    if replacements.replacement_for(flag) is some(plain) {
      <button class="small" on.click={on.mend()}>
        if plain.is_blank() { "Remove" } else { "Use “{plain.trim()}”" }
      </button>
    } else {
      <small>"Write it in English words"</small>
    }
    <button class="small" aria-label="Show {flag.name()}" on.click={cursor.select(flag.places[0])}>
      "Show"
    </button>
  </li>
}

view Savings(easiest: Saving) {
  now = desk.laid_out.sheet_count()
  after = desk.savings.map(saving => saving.sheets).max() else now
  saved = (now - after) * settings.copies

  <section class="savings">
    <h2>
      <Icon name={icons.scissors}/>
      if easiest.trims.size == 1 { "One small trim" } else { "{easiest.trims.size} small trims" }
      " would fit this on {after.with_noun("sheet", "sheets")}"
    </h2>
    <p>
      if easiest.trims.size > 1 {
        "Shorten all of these"
      } else if desk.savings.size > 1 {
        "Shorten any one of these"
      } else {
        "Shorten this"
      }
      " to save {saved.with_noun("sheet", "sheets")} in all. The marked words show by how much."
    </p>
    <ul>
      for trim in desk.savings.flat_map(saving => saving.trims) key trim.cut.line {
        <TrimItem trim={trim}/>
      }
    </ul>
  </section>
}

view TrimItem(trim: Trim) {
  (kept, cut) = quote(trim.cut) else return

  <li>
    <p>"…{kept} "<mark>{cut}</mark></p>
    <small>"{trim.words.with_noun("word", "words")}, {trim.cells} cells"</small>
    <button class="small" aria-label="Show {cut}" on.click={cursor.select(trim.cut)}>"Show"</button>
  </li>
}

// The few words before a cut, and then those in it.
fn quote(cut: Extract) -> (Text, Text)? {
  chars = (try desk.laid_out.paragraphs.first_where(paragraph => paragraph.line == cut.line)).chars
  (before, within) = (text_of(chars[..cut.from]), text_of(chars[cut.from..cut.to]))
  (before.words().list().last_items(3).join(" "), within.trim())
}

view LastSheet(used: Int) {
  paper = desk.laid_out.paper
  spare = paper.room() * paper.sides_per_sheet() - used

  <p class="verdict">
    if desk.laid_out.sheet_count() == 1 {
      <Icon name={icons.circle_check}/>
      "It fits on one sheet, with {spare.with_noun("line", "lines")} to spare."
    } else {
      <Icon name={icons.layers}/>
      "The last sheet has {used.with_noun("line", "lines")}. No small trim was found that saves a sheet."
    }
  </p>
}
