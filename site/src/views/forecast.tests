import test_tabs { BrowserTab, css, open_tab }
import ../helpers { call_him, carry, drag, load, open_kitchen, say_yes, throw_out }
import ../rules/family { Household, Reader }
import ../rules/geometry { Area }
import ../rules/night { Night, Slide }
import ../rules/reading { can_read, is_covered }
import ../rules/sheets { Verb, makes_sense }
import ../story/helpers as weeks { perfect_nights }
import ../story/tours { weeks_with_every_scene, winning_nights }
import ../story/twist { Twist, Weekday, household_on }
import ../story/week { Week }

with test_tabs

fn plans(tab: BrowserTab) -> List<Text> { tab.texts(css(".forecast li")) }

test "the forecast and its thread follow a note while it's still being dragged" {
  tab = open_kitchen()
  expect plans(tab) == [
    "Dad: Call him → the plumber's card",
    "Dad: Say yes → Gerald's invitation",
    "Mom: Throw this out → the pizza menu",
    "Pip: Frame this → the dragon drawing",
  ]
  carry(tab, call_him, 450, 290)
  expect plans(tab)[1] == "Mom: Call him → Grandpa's photo"
  expect tab.texts(css(".mixed-up .target")) == ["Grandpa's photo"]
  expect tab.count(css(`[data-reader=mom] .yarn[d^="M450,290m"][d*="M590,308m"]`)) == 1
  expect tab.count(css(".thread")) == 4
}

test "the forecast says why a note will be ignored" {
  tab = open_kitchen()
  drag(tab, say_yes, 226, 288)
  expect plans(tab)[2..]
    == ["Nobody: Throw this out is covered", "Nobody: Say yes has no paper in view that fits"]
  expect tab.count(css(".thread")) == 2
}

test "a covered note that's dragged back to where it was is forecast to stay covered" {
  tab = open_kitchen()
  drag(tab, say_yes, 296, 350)
  before = plans(tab)
  expect before.has("Nobody: Throw this out is covered")
  hold = carry(tab, throw_out, 226, 290)
  expect plans(tab).has("Mom: Throw this out → the pizza menu") and tab.is_visible("1 left")
  hold.move_to(226, 318)
  expect plans(tab) == before and tab.is_visible("2 left")
  tab.pointer_up()
  expect plans(tab) == before and tab.is_visible("2 left")
}

test "a note isn't said to have no paper in view while one is" {
  tab = open_kitchen()
  drag(tab, say_yes, 256, 190)
  drag(tab, throw_out, 360, 170)
  expect plans(tab)[1] == "Dad: Throw this out → Gerald's invitation"
  expect plans(tab).last() == "Nobody: Say yes loses its paper to another note"
}

test "a note beside a paper that doesn't fit it isn't said to have no paper in view at all" {
  tab = open_tab("/")
  load(tab, perfect_nights()[..5])
  expect plans(tab).last() == "Nobody: Don't forget! has no paper in view that fits"
}

// Whether anyone can read both this note and a paper that fits it, on the door as it stands.
fn has_a_paper_in_view(door: Door, household: Household, position: Size, verb: Verb) -> Bool {
  for reader in Reader.all.filter(reader => can_read(door, household, reader, position)) {
    for other, pin in door.pins {
      :paper(paper) = pin.sheet else continue
      if makes_sense(verb, paper) and can_read(door, household, reader, other) { return true }
    }
  }

  false
}

fn is_in_a_blind_spot(household: Household, words: Area) -> Bool {
  match household {
    :usual => false
    :mom_away => words.bottom > 260 and words.top < 350
    :pip_on_stool => words.bottom > 620
  }
}

fn expect_it_to_be_explained(
  tab: BrowserTab,
  twist: Twist,
  nights: [List<Slide>],
  count: Size,
  edit said: Set<Text>,
) {
  tonight = nights[count]
  load(tab, nights[..count], tonight: tonight, twist: twist)
  household = household_on(twist, Weekday.all[count])

  door = Night.after(Week.after(twist, nights[..count]).door, twist.surface, tonight).door
  errands =
    Week.after(twist, nights[..count + 1]).days[count].panels.map(panel => panel.visit.errand)
  reasons = tab.texts(css(".forecast .unread"))
  var unread = 0
  for position, pin in door.pins {
    is_used = errands.any(errand => errand.note_pin == pin or errand.paper_pin == pin)
    is_hidden = is_covered(door, position)
    tab.focus(css("#magnet-{pin.magnet}"))
    advice = tab.texts(css(".advice"))[0]
    said.add(advice)
    expect advice.contains("covered") == is_hidden
    expect advice.contains("nobody can read") == (is_hidden and not is_used)
    is_unseen = is_in_a_blind_spot(household, pin.writing())
    expect advice.contains("Nobody can read it at that height.") == (is_unseen and not is_hidden)

    if pin.sheet is :note(note) and not is_used {
      reason = if is_hidden {
        "is covered"
      } else if is_unseen {
        "is out of everyone's view"
      } else if has_a_paper_in_view(door, household, position, note.verb) {
        "loses its paper to another note"
      } else {
        "has no paper in view that fits"
      }

      expect reasons[unread] == "Nobody: {note.verb.words()} {reason}"
      said.add(reasons[unread])
      unread += 1
    }
  }

  expect reasons.size == unread
}

test "in several plays of week 1, the forecast and the advice fit each night's door and morning" {
  set_time_limit(120s)
  tab = open_tab("/")
  var said = Set<Text>()
  for nights in weeks_with_every_scene()[..6] {
    for count in 0..nights.size {
      expect_it_to_be_explained(tab, :ordinary, nights, count, edit said)
    }
  }

  // Other weeks will be needed if these stop having the harder cases.
  expect said.any(line => line.contains("covered for now"))
  expect said.any(line => line.contains("loses its paper"))
  expect said.any(line => line.contains("that fits"))
}

test "in the weeks with a twist, the forecast and the advice fit each night's door and morning" {
  set_time_limit(120s)
  tab = open_tab("/")
  var said = Set<Text>()
  for twist in Twist.all[1..] {
    for count in 0..7 {
      expect_it_to_be_explained(tab, twist, winning_nights(twist), count, edit said)
    }
  }

  expect said.any(line => line.contains("at that height"))
  expect said.any(line => line.contains("everyone's view"))
}
