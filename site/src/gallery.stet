// The earlier cards, as the browser keeps them. Each is a file of its own, so tabs can't save over
// each other's cards, and a damaged one harms no other. A file's key has the card's id and its name
// is the card's turn, so the list is made without reading any of them.
import storage
import ./keeping { Entry, Kept, latest_first, next_turn }

const folder = "earlier/"

pub var entries = List<Entry>()

live other_tabs = storage.watch(folder, on.outside_change: refresh())

task list_at_first { refresh() }

pub action refresh() {
  restart if running

  if await stored_entries() is some(stored) { @entries = latest_first(stored) }
}

fn stored_entries() -> List<Entry>? {
  files = try await Storage.files(folder)
  files.map(((key, file)) => Entry { id: key[folder.size..], turn: turn_of(file) })
}

// A file whose name has been damaged goes last.
fn turn_of(file: File) -> u32 { u32.of(Files.name(file).to_int() else 0) else 0 }

// Puts a card at the front of the list. Returns false if it isn't kept.
pub fn add(kept: Kept) -> Bool {
  claim before Storage.set_file(_, file) { file is not none }

  stored = await stored_entries() else return false
  file = Files.from_bytes("{next_turn(stored)}", "application/json", kept.text())
  is_stored = await Storage.set_file(folder + kept.id(), file)
  refresh()

  // If it was listed already, it has only failed to move to the front.
  is_stored or await read(kept.id()) is not none
}

pub fn read(id: Str) -> Kept? {
  :found(file) = await Storage.get_file(folder + id) else return none
  Kept.read(try await Files.read_text(file))
}

// Returns false if the browser wouldn't let it go.
pub fn remove(id: Str) -> Bool {
  is_removed = await Storage.set_file(folder + id, none)
  refresh()
  is_removed
}
