// What the tests of many modules need.
import ./mistakes { Mistake }
import ./reading/notes { Herd }
import ./reading/notes_file { NotesFile }

// A file with these rows, whose columns are the usual seven and then any others.
pub fn file_of(rows: Str, other_headings: Str? = none) -> NotesFile {
  others = if other_headings is some(headings) { ",{headings}" } else { "" }
  NotesFile { name: "a.csv", text: "name,sex,sire,dam,flock,group,max_ewes{others}\n{rows}" }
}

pub fn herd_of(rows: Str, other_headings: Str? = none) -> Herd {
  notes.read_herd([:whole(file_of(rows, other_headings))])
}

// Why the attempt is refused, or else "accepted".
pub fn verdict<T>(attempt: fn() -> T fails Mistake) -> Text {
  _ = attempt() catch mistake { return mistake.message }
  "accepted"
}
