// Where the cursors have been put. No claim can say who writes a var, but one can say who calls a
// function. So the cursors are kept as a Placement, which other files can't change, and can only
// get from `Placement.new`. Keep any other way to make or change one out of this file.
import ../rules/span { Span }

pub type Placement { pub readonly span: Span }

pub fn Placement.new(span: Span) -> Placement { Placement { span } }

pub const at_start = Placement { span: Span { from: 0, to: 0 } }
