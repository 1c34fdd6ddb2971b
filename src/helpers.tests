// Short ways to write times and triggers in tests.
import ./incidents { Trigger }
import ./spans { Span }
import ./trigger_names { Id }

// A second on a short scale, so that generated times often tie and spans often overlap.
pub type Second = Int where 0 <= it <= 40

pub fn at(second: Int) -> Moment { Moment.from_seconds(second) }
pub fn span(from: Int, to: Int) -> Span { Span { from: at(from), to: at(to) } }

pub fn triggers_at(seconds: [Int]) -> List<Trigger> {
  List.filled_by(seconds.size, i => Trigger {
    at: at(seconds[i]),
    id: Id { text: "t{i}" },
    inode: i,
  })
}
