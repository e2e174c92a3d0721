// Braille has one alphabet, so a sign announces a capital letter, word or passage.
import ./cells { Cell }
import ./fidelity { has_no_lookalikes, typed_cells }
import ./reading_on { ends_in_dot_five, has_no_space_after_dot_five, has_whole_words }

const fewest_words_in_a_passage = 3

// Capitals that one indicator announces, up to the index `end`.
type Stretch { end: Int, opening: Text, closing: Text = "" }

pub fn add_capital_signs(spelled: [Cell]) -> List<Cell> {
  claim typed_cells(result) == typed_cells(spelled)
  claim if has_no_lookalikes(spelled) { has_no_lookalikes(result) }
  claim if has_whole_words(spelled) { has_whole_words(result) }

  var signed = List<Cell>(), at = 0
  while at < spelled.size {
    invariant 0 <= at <= spelled.size and typed_cells(signed) == typed_cells(spelled[..at])
    invariant if has_no_space_after_dot_five(spelled) { has_no_space_after_dot_five(signed) }
    invariant if ends_in_dot_five(signed) { ends_in_dot_five(spelled[..at]) }

    if is_capital(spelled[at]) {
      stretch = stretch_at(spelled, at)
      signed.append(indicator(stretch.opening, spelled[at].column))
      signed.extend(spelled[at..stretch.end])
      signed.append(indicator(stretch.closing, spelled[stretch.end - 1].column))
      at = stretch.end
    } else {
      signed.push(spelled[at])
      at += 1
    }
  }

  signed
}

fn is_capital(cell: Cell) -> Bool { cell.print is some('A'..='Z') }

fn is_small(cell: Cell) -> Bool { cell.print is some('a'..='z') }

fn indicator(sign: Str, column: Int) -> List<Cell> {
  proved require sign is "" | "⠠" | "⠠⠠" | "⠠⠠⠠" | "⠠⠄"
  claim every cell in result { cell.role == :capital_sign and cell.pattern is '⠠' | '⠄' }
  claim typed_cells(result).is_empty()

  sign.chars.list().map(pattern => Cell { pattern, role: :capital_sign, column })
}

fn stretch_at(spelled: [Cell], at: Int) -> Stretch {
  rest = spelled[at..]
  if is_first_letter(spelled, at) and passage_size(rest) is some(size) {
    return Stretch { end: at + size, opening: "⠠⠠⠠", closing: "⠠⠄" }
  }

  end = at + (rest.find_where(cell => not is_capital(cell)) else rest.size)
  if end == at + 1 { return Stretch { end, opening: "⠠" } }

  // Anything but a letter ends a word in capitals by itself.
  runs_on = end < spelled.size and is_small(spelled[end])
  Stretch { end, opening: "⠠⠠", closing: if runs_on { "⠠⠄" } else { "" } }
}

fn is_first_letter(spelled: [Cell], at: Int) -> Bool {
  spelled[..at].last_where(cell => cell.role is :letter | :space)?.role is not some(:letter)
}

// The cells up to the last capital of a passage, or none if too few words are in capitals.
fn passage_size(rest: [Cell]) -> Int? {
  end = match rest.find_where(is_small) {
    some(small) => try rest[..small].find_last_where(cell => cell.role == :space)
    none => rest.size
  }

  words = rest[..end].split_where(cell => cell.role == :space)
  if words.count(word => word.any(is_capital)) < fewest_words_in_a_passage { return none }
  (try rest[..end].find_last_where(is_capital)) + 1
}
