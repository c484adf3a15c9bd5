import json
import test_tabs { BrowserTab, css, open_tab, wait }
import ../helpers {
  call_him, carry, choose_week, dog, drag, load, open_kitchen, open_the_weeks, pass_nights,
  play_by_dragging, position, save_text, wake_up,
}
import ../story/helpers as weeks { idle_nights, perfect_nights }
import ../story/tours { winning_nights }
import ../story/twist { Twist }

with test_tabs

fn listed(tab: BrowserTab, part: Str) -> List<Text> {
  open_the_weeks(tab)
  texts = tab.texts(css(".weeks {part}"))
  tab.click("Close")
  texts
}

fn showing(tab: BrowserTab) -> Text { tab.texts(css(".twist b"))[0] }

test "a new player is in week 1, and all four weeks are listed with their twists" {
  tab = open_tab("/")
  expect listed(tab, "b") == [
    "Week 1: An ordinary week",
    "Week 2: Mom's away",
    "Week 3: The step stool",
    "Week 4: Fresh wax",
  ]
  expect listed(tab, ".sentence") == Twist.all.map(twist => Text(twist.sentence))
  expect listed(tab, ".how-far") == List.filled(4, Text("At the start"))
  expect listed(tab, "[aria-current=true] b") == ["Week 1: An ordinary week"]
}

test "the list of weeks says how far each has got" {
  tab = open_tab("/")
  load(tab, idle_nights(7))
  choose_week(tab, 2)
  pass_nights(tab, 2)
  choose_week(tab, 3)
  wake_up(tab)
  choose_week(tab, 4)
  tab.press_in("“Call him”", "down")
  expect listed(tab, ".how-far")
    == ["Sunday dinner", "Wednesday, 3 a.m.", "Monday's comic", "Monday, 3 a.m."]
}

test "a week comes back with tonight's moves and Undo, after a morning and a reload in another" {
  tab = open_kitchen()
  drag(tab, call_him, 440, 250)
  drag(tab, dog, 120, 560)
  choose_week(tab, 4)
  expect tab.is_visible("2 left")
    and tab.is_disabled("Undo")
    and tab.is_focused(css("h2", text: "Monday, 3 a.m."))
  drag(tab, 1, 480, 44)
  tab.click("Let morning come")
  tab.reload()
  expect showing(tab) == "Week 4: Fresh wax." and tab.is_visible("The Daily Door")
  expect tab.texts(css(".desk header b")) == ["Monday"]
  captions = tab.texts(css(".caption"))
  expect captions[0] == "Dad calls Grandpa, who dictates a recipe for no reason at all."

  choose_week(tab, 1)
  expect tab.is_visible("Monday, 3 a.m.") and tab.is_visible("1 left")
  expect position(tab, call_him) == (440, 250) and position(tab, dog) == (120, 560)
  tab.click("Undo")
  expect position(tab, dog) == (120, 486)
  tab.click("Scrapbook")
  expect tab.has_text(css(".tally"), "caused {captions.size} of")
  expect tab.has_text(css(".scrapbook"), "Calls Grandpa, who dictates a recipe")
}

test "choosing a week shows just what a reload would, whatever was going on before" {
  tab = open_tab("/")
  choose_week(tab, 2)
  wake_up(tab)
  choose_week(tab, 1)
  tab.click("See what Josie sees")
  tab.click(css(".goal", text: "The cake he misses"))
  tab.focus("“Call him”")
  if each(false, true) { tab.click("Let morning come") }
  choose_week(tab, each(2, 3))
  chosen = tab.screen()
  expect tab.count(css(".blinker, .reach, .blank")) == 0
  tab.reload()
  expect tab.screen() == chosen
}

test "starting again and going back touch only the week that's showing" {
  tab = open_tab("/")
  pass_nights(tab, 2)
  choose_week(tab, 3)
  pass_nights(tab, 7)
  tab.click("Haunt the week again")
  expect showing(tab) == "Week 3: The step stool." and tab.is_visible("Monday, 3 a.m.")
  choose_week(tab, 2)
  pass_nights(tab, 3)
  tab.click("This week's comics")
  tab.click("Tuesday")
  tab.click("Go back to the night before")
  tab.click("Go back")
  expect listed(tab, ".how-far")
    == ["Wednesday, 3 a.m.", "Tuesday, 3 a.m.", "At the start", "At the start"]
}

test "the list of weeks opens from beside “Haunt the week again”" {
  tab = open_tab("/")
  load(tab, idle_nights(7))
  expect tab.texts(css(".desk footer button")) == ["Haunt the week again", "Other weeks"]
  tab.click(css(".desk button", text: "Other weeks"))
  tab.click(css(".weeks li:nth-child(2) button"))
  expect showing(tab) == "Week 2: Mom's away." and tab.count(css("dialog[open]")) == 0
}

test "tabs share the chosen week, and one's choice ends the other's drag, gaze and playback" {
  (first, second) = (open_kitchen(), open_tab("/"))
  first.click("See what Pip sees")
  carry(first, dog, 120, 560)
  choose_week(second, 3)
  first.pointer_up()
  expect showing(first) == "Week 3: The step stool." and first.is_visible("3 left")
  expect first.count(css(".blinker")) == 0
  wake_up(second)
  choose_week(second, 1)
  first.click("Let morning come")
  choose_week(second, 3)
  wait(100ms)
  expect first.count(css(".blank")) == 0 and first.is_visible("Lights out")
}

test "going back isn't done to a week that another tab chose while the question was up" {
  (first, second) = (open_tab("/"), open_tab("/"))
  pass_nights(first, 2)
  choose_week(first, 2)
  pass_nights(first, 2)
  first.click("This week's comics")
  first.click("Go back to the night before")
  choose_week(second, 1)
  first.click("Go back")
  expect listed(second, ".how-far")[..2] == ["Wednesday, 3 a.m.", "Wednesday, 3 a.m."]
}

const no_record = "No score or endings yet"

// This is all that the page saved when there was one week.
fn save_as_before(tab: BrowserTab, is_morning: Bool) {
  nights = json.encode(perfect_nights())
  save_text(
    tab,
    "\{\"nights\":{nights},\"tonight\":[],\"is_morning\":{is_morning},\"scrapbook\":[]}",
  )
  tab.reload()
}

test "an old save that's at Sunday dinner counts, and a worse play takes nothing away" {
  tab = open_tab("/")
  save_as_before(tab, false)
  expect tab.is_visible("The best one yet") and showing(tab) == "Week 1: An ordinary week."
  expect listed(tab, ".record")[0] == "Best: 7 of 7 The best one yet"
  tab.click("Haunt the week again")
  pass_nights(tab, 7)
  expect tab.texts(css(".score")) == ["2 of 7"]
  tab.reload()
  expect listed(tab, ".record")
    == ["Best: 7 of 7 The best one yet Nobody remembered", no_record, no_record, no_record]
}

test "an old save that's still at Sunday's comic doesn't count if that night is redone" {
  tab = open_tab("/")
  save_as_before(tab, true)
  tab.click("Redo last night")
  expect listed(tab, ".record")[0] == no_record
}

test "a play counts once its dinner is shown, and still does after going back" {
  tab = open_tab("/")
  pass_nights(tab, 6)
  wake_up(tab)
  expect listed(tab, ".record")[0] == no_record
  tab.click("Dinner time")
  expect listed(tab, ".record")[0] == "Best: 2 of 7 Nobody remembered"
  tab.click("This week's comics")
  tab.click("Wednesday")
  tab.click("Go back to the night before")
  tab.click("Go back")
  expect tab.is_visible("Wednesday, 3 a.m.")
  expect listed(tab, ".record")[0] == "Best: 2 of 7 Nobody remembered"
}

test "each later week is forgotten if nothing moves, and has drags that make it the best one yet" {
  set_time_limit(120s)
  number = each(2..=4)
  tab = open_kitchen()
  choose_week(tab, number)
  pass_nights(tab, 7)
  expect tab.texts(css(".finale h2")) == ["Nobody remembered"]
  tab.click("Haunt the week again")
  play_by_dragging(tab, winning_nights(Twist.all[number - 1]))
  expect tab.texts(css(".finale h2")) == ["The best one yet"]
  for i, record in listed(tab, ".record") {
    expect record
      == if i == number - 1 { "Best: 7 of 7 Nobody remembered The best one yet" } else { no_record }
  }
}
