import ./cells { Cell, as_unicode, no_dots }

// The cells as text, with a plain space for an empty cell so that tests can be read.
pub fn dots(row: [Cell]) -> Text { as_unicode(row).replace("{no_dots}", " ") }
