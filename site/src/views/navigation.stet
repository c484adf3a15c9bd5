// Going from one screen to another. The screens are a night, a morning and Sunday dinner.
import ../game
import ../story/twist { Weekday }

// Each screen gives its heading one of these ids, so that it can take the focus when the player
// gets there. A night and Sunday dinner are both after dark.
pub const heading_by_day = "heading-by-day"
pub const heading_after_dark = "heading-after-dark"

// On a phone, the comic has left the door far above the top of the window.
pub fn look_at_the_door() {
  Window.focus(if game.today is none { heading_after_dark } else { heading_by_day })
  Window.scroll_to("kitchen")
}

pub fn redo_night_before(weekday: Weekday) {
  game.return_to_night(Int(weekday))
  look_at_the_door()
}

// The second half of a double click can land on a button that the first half has just brought up.
// It would then put a comic away unread, waste a night, or hide the ending.
pub fn unless_second_click(click: PointerEvent, press: fn()) {
  if click.click_count <= 1 { press() }
}
