// A value in each of the two periods.
pub data Change<T> { before: T, after: T }

pub fn Change.map<T, R>(self, f: fn(T) -> R) -> Change<R> {
  Change { before: f(@before), after: f(@after) }
}
