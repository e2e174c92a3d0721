// The embosser's paper and the size of the class, which every handout shares.
import json { Json }
import storage
import ./paper as papers { Paper }

pub type Copies = Int where 1 <= it <= 9999, "Enter from 1 to 9,999 copies."

data Settings { paper: Paper = Paper {}, copies: Copies = 12 }
Settings is Json

live saved = storage.slot("settings", Settings {})
pub live paper = @saved.value.paper
pub live copies: Copies = @saved.value.copies

pub fn set_paper(chosen: Paper) { @saved.change(it => it.paper = chosen) }

pub fn set_copies(count: Copies) { @saved.change(it => it.copies = count) }
