// Keeps the game in the browser, where all its tabs share it.
import json
import storage
import ./game
import ./story/progress { Progress }

const save_key = "refrigerator-door"

live slot = storage.slot(save_key, Progress {}, on.outside_change: take_in_another_save())

pub live progress = @slot.value

// A tab that was asleep may have missed what another has saved. A press there was meant for a game
// that's gone, so it only brings the tab up to date, and this returns false.
pub fn change(make_change: pure fn(edit Progress)) -> ignorable Bool {
  shown = @progress
  if wakes_to_an_unread_save() { return false }
  was_current = @slot.change(newest => {
    if newest != shown { return false }
    make_change(edit newest)
    true
  })

  if @progress != shown { close_the_notice() }
  was_current
}

fn take_in_another_save() {
  @is_notice_closed = false
  game.settle()
}

// The rest of this file is about a save that can't be read.

// Replacing the text ends its notice. This ends it when the browser has no room to replace it.
var is_notice_closed = false

pub live shows_unread_notice = @slot.is_unreadable and not @is_notice_closed

// If the text has been replaced, there's nothing to close, and a later one still gets its notice.
fn close_the_notice() { @is_notice_closed = @slot.is_unreadable }

// The slot keeps its value when it finds text that it can't read, so comparing would miss that.
fn wakes_to_an_unread_save() -> Bool {
  was_unreadable = @slot.is_unreadable
  @slot.read_again()
  @slot.is_unreadable and not was_unreadable
}

// This does what the slot would at the next change, since it won't save a game that's unchanged.
pub fn set_unread_save_aside() {
  @slot.read_again()
  if not @slot.is_unreadable { return }
  is_replaced = Storage.set(:local, "{save_key}.unread", Storage.get(:local, save_key))
    and Storage.set(:local, save_key, json.encode(@progress))
  if not is_replaced { close_the_notice() }
}
