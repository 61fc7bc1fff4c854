// A value in each of the two periods.
pub data Change<T> { before: T, after: T }
