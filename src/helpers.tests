// Short ways to write times in tests.
import ./spans { Span }

// A second on a short scale, so that generated times often tie and spans often overlap.
pub type Second = Int where 0 <= it <= 40

pub fn at(second: Int) -> Moment { Moment.from_seconds(second) }
pub fn span(from: Int, to: Int) -> Span { Span { from: at(from), to: at(to) } }
