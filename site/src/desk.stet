// The handout that's open, and all that's worked out from it.
import ./flags { find_flags }
import ./layout { Layout }
import ./paper { Paper }
import ./sample { sample }
import ./trims { find_savings }

pub var text: Text = sample
pub live laid_out = Layout(@text, Paper {})
pub live flagged = find_flags(@text)
pub live savings = find_savings(@laid_out)

pub fn write(typed: Str) { @text = typed }
