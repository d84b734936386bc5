// The program's one way to refuse what it's given.

// Why the notes, a promise or a name that was looked up can't be used.
pub data Mistake { message: Text }

pub fn mistake_at(place: Str, message: Str) -> Mistake { Mistake { message: "{place}: {message}" } }
