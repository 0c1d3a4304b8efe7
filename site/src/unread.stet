// Finds and discards the saved texts that couldn't be read as a voyage.
import ./saving { saved_key }

// Such a text stays under the voyage's key until a save works. The slot then keeps it under
// "class-voyage.unread", or if that's taken, "class-voyage.unread.2" and so on.
const put_aside_key = "{saved_key}.unread"

// The oldest is first.
pub var texts: List<Text> = []

task follow_storage {
  restart on saving.revision

  @texts = find_texts()
}

fn put_aside_keys() -> List<Text> {
  Storage.keys(:unsent).filter(key => key.starts_with(put_aside_key)).sorted_by(key => key.size)
}

fn unread_keys() -> List<Text> {
  if saving.is_unreadable { put_aside_keys() + [saved_key] } else { put_aside_keys() }
}

// A text is in two places if there was room to put it aside, but not for the save.
fn find_texts() -> List<Text> {
  var found = List<Text>()
  for key in unread_keys() {
    if Storage.get(:unsent, key) is some(text) and not found.has(text) { found.push(text) }
  }

  found
}

// This is the only way to lose an unread text, and app.stet claims that it's always asked about
// first. It's found by its words, since another tab's save may have moved it during the question.
pub fn discard(text: Str) {
  saving.catch_up()

  // What's on the page may be waiting to be saved over that text, and mustn't go with it.
  waiting = saving.waiting_voyage()
  for key in unread_keys() {
    if Storage.get(:unsent, key) == text { _ = Storage.set(:unsent, key, none) }
  }

  close_gaps()
  if waiting is some(voyage) { saving.overwrite(voyage) }
  @texts = find_texts()
}

// The slot takes the first free key, so a gap would have a newer text listed as an earlier one.
fn close_gaps() {
  for at, key in put_aside_keys() {
    text = Storage.get(:unsent, key) else continue
    place: Text = if at == 0 { put_aside_key } else { "{put_aside_key}.{at + 1}" }
    if Storage.set_if_unchanged(:unsent, place, none, text) { _ = Storage.set(:unsent, key, none) }
  }
}
