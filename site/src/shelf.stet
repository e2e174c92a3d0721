// The handouts that are kept on this device, with the latest to be changed first.
import json { Json }
import ./cells { text_of }
import ./syntax { words_start }

pub data Handout { key id: Text, text: Text }
Handout is Json

pub data Shelf { handouts: List<Handout> = [] }
Shelf is Json

// A handout goes by its first line.
pub fn title_of(text: Str) -> Text {
  for line in text.split('\n') {
    chars = line.chars.list()
    words =
      text_of(chars[words_start(chars)..]).replace("#", " ").words().list().first_items(8).join(" ")
    if not words.is_empty() { return words }
  }

  "Untitled handout"
}

pub fn Shelf.text_of(self, id: Str) -> Text {
  @handouts.first_where(handout => handout.id == id)?.text else ""
}

// A handout that has no text isn't kept, so this adds and deletes them too.
pub fn Shelf.write(edit self, id: Str, text: Str) {
  claim @text_of(id) == text
  claim every other in old @handouts { other.id == id or @handouts.has(other) }

  @handouts.retain(handout => handout.id != id)
  if not text.is_empty() { @handouts.insert(0, Handout { id, text }) }
}

expect title_of("\n#\n# The  Crow\nOne day") == "The Crow"
expect title_of(">\n> 3 > 2") == "3 > 2"
expect title_of(" ") == "Untitled handout"
expect title_of("---\n# The Crow") == "The Crow"
