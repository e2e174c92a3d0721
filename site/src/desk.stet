// The handout that's open, and all that's worked out from it.
import ./layout { Layout }
import ./paper { Paper }
import ./sample { sample }

pub var text: Text = sample
pub live laid_out = Layout(@text, Paper {})

pub fn write(typed: Str) { @text = typed }
