// Keeps the book in one JSON file.
import io
import json
import ./book { Book }

pub type StorageError = missing | damaged(Text)

pub fn load(path: Path) -> Book {
  saved = io.read(path) catch io.Error { reason: :missing, .. } { fail StorageError.missing }
  decode(saved)
}

// Saves the changed book, or nothing if the change fails. Other runs wait their turn.
// Returns what the change has to tell the user.
pub fn update_or_start<E>(path: Path, change: pure fn(edit Book) -> Text fails E) -> Text {
  var summary = ""
  io.update(path, contents => {
    var book = if contents is some(saved) { decode(saved) } else { Book.new() }
    summary = change(edit book)
    (json.pretty(json.encode(book)) + "\n").into_bytes()
  })

  summary
}

// The same, for a change that makes no sense on an empty book.
pub fn update<E>(path: Path, change: pure fn(edit Book) -> Text fails E) -> Text {
  if not io.exists(path) { fail StorageError.missing }
  update_or_start(path, change)
}

fn decode(saved: [u8]) -> Book {
  book = json.decode_saved<Book>(saved) catch e { fail StorageError.damaged("{e}") }

  // The program never saves such a book, but someone may have edited it.
  for name, defect in book.defects {
    if not defect.findings.all(it => it.scaffolds.all(way => book.scaffolds.has(way))) {
      fail StorageError.damaged("{name} needs a scaffold that isn't listed")
    }
  }

  book
}
