import test_tabs { BrowserTab, css, open_tab }
import ../helpers {
  bill, call_him, drag, load, magnet_of, open_kitchen, pass_nights, play_by_dragging, plumber,
  wake_up,
}
import ../rules/helpers as slides { slide }
import ../story/helpers as weeks { idle_nights, perfect_nights }
import ../story/party { Ending }
import ../story/tours { nights_ending_in, weeks_with_every_scene }
import ../story/week { Week }

with test_tabs

fn drawn(tab: BrowserTab, selectors: [Str]) -> List<Int> {
  selectors.map(selector => Int(tab.count(css(".dinner {selector}"))))
}

test "a perfect week, played by dragging, ends in the best party" {
  set_time_limit(120s)
  tab = open_kitchen()
  play_by_dragging(tab, perfect_nights())
  expect tab.is_visible("The best one yet") and tab.texts(css(".score")) == ["7 of 7"]
  expect tab.texts(css("dd"))[..3] == [
    "Grandpa, Rosa from the Hot Plates and Biscuit",
    "Kale loaf, Nana's lemon cake, a dragon cake and pizza",
    "A leaf blower and binoculars",
  ]
  for name in ["grandpa", "dog", "band", "lemon_cake", "binoculars"] {
    expect drawn(tab, ["[data-figure={name}]"]) == [1]
  }

  expect drawn(tab, [".banner", ".empty-chair", ".flood", ".darkness"]) == [1, 0, 0, 0]
}

test "a week with no creeping is forgotten, and can be tried again" {
  tab = open_tab("/")
  pass_nights(tab, 7)
  expect tab.is_visible("Nobody remembered") and tab.texts(css("dd"))[3] == "1 in 28 errands"
  expect drawn(tab, [".banner", ".empty-chair", ".flood", ".darkness"]) == [0, 1, 0, 0]
  tab.click("Haunt the week again")
  expect tab.is_visible("Monday, 3 a.m.") and tab.texts(css(".score")) == ["0 of 7"]
  expect tab.is_focused(css("h2", text: "Monday, 3 a.m."))
  tab.click("Scrapbook")
  expect tab.has_text(css(".tally"), "caused 28 of")
}

test "if the electric bill is kept from every “Pay this”, dinner is in the dark" {
  set_time_limit(120s)
  tab = open_kitchen()
  play_by_dragging(
    tab,
    idle_nights(1) + [[slide(bill, 157, 225)]] + idle_nights(4) + [[slide(bill, 82, 410)]],
  )
  expect drawn(tab, [".flood", ".darkness"]) == [0, 1]
}

test "if the plumber's card sinks out of the grown-ups' sight, dinner is under water" {
  set_time_limit(120s)
  tab = open_kitchen()
  play_by_dragging(tab, [[slide(plumber, 596, 240)], [slide(plumber, 510, 420)]] + idle_nights(5))
  expect drawn(tab, [".flood", ".darkness"]) == [1, 0]
}

test "each ending is told, with a banner if they remembered, and a chair if he wasn't asked" {
  (ending, title, banners, empty_chairs) = each(
    (Ending.perfect, "The best one yet", 1, 0),
    (Ending.party, "Happy birthday, Lou", 1, 0),
    (Ending.accident, "A birthday by accident", 0, 0),
    (Ending.dinner, "Just Sunday dinner", 0, 0),
    (Ending.no_grandpa, "Surprise!", 1, 1),
    (Ending.forgotten, "Nobody remembered", 0, 1),
  )
  tab = open_tab("/")
  load(tab, nights_ending_in(ending))
  expect tab.texts(css(".finale h2")) == [title]
  expect drawn(tab, [".banner", ".empty-chair"]) == [banners, empty_chairs]
}

// Each dish and present is drawn inside the picture, clear of the others and of Grandpa's panel.
fn expect_room_for(tab: BrowserTab, count: Int) {
  (picture, things) = (tab.bounding_box(css(".dinner")), tab.bounding_boxes(css(".brought")))
  panels = if tab.count(css(".meanwhile")) > 0 { tab.bounding_boxes(css(".meanwhile")) } else { [] }
  expect things.size == count
  for i, thing in things {
    expect picture.x < thing.x and thing.x + thing.width < picture.x + picture.width
    expect picture.y < thing.y and thing.y + thing.height < picture.y + picture.height
    expect not (panels + things[..i]).any(other => other.overlaps(thing))
  }
}

test "when Grandpa doesn't come, all six presents show beside his panel" {
  tab = open_kitchen()
  load(
    tab,
    [
      [slide(1, 365, 56), slide(6, 446, 372), slide(6, 304, 339)],
      [slide(17, 211, 466), slide(16, 404, 147), slide(3, 199, 357)],
      [slide(24, 439, 576), slide(7, 497, 449), slide(6, 193, 365)],
      [slide(15, 320, 330), slide(7, 436, 560), slide(28, 439, 507)],
      [slide(31, 337, 514), slide(28, 431, 496), slide(13, 401, 218)],
      [slide(6, 244, 464), slide(26, 530, 512), slide(19, 248, 329)],
      [slide(13, 238, 176), slide(7, 315, 558), slide(0, 198, 141)],
    ],
    twist: :mom_away,
  )
  expect tab.is_visible("Nobody remembered") and tab.texts(css(".score")) == ["2 of 7"]
  expect tab.texts(css("dd"))[1..3] == [
    "Pizza",
    "A leaf blower, a spare dog, cardboard binoculars, a volcano, a mop with ears and a picture of himself",
  ]
  expect drawn(tab, [".meanwhile"]) == [1]
  for name in ["blower", "puppy", "tubes", "volcano", "hobby_horse", "portrait"] {
    expect drawn(tab, [".brought [data-figure={name}]"]) == [1]
  }

  expect_room_for(tab, 7)
}

test "in the weeks that reach every scene, every dish and present has room in the picture" {
  set_time_limit(120s)
  tab = open_kitchen()
  for nights in weeks_with_every_scene() {
    party = Week.after(:ordinary, nights).party
    load(tab, nights)
    expect_room_for(tab, party.dishes().size + party.gifts().size)
  }
}

fn expect_the_plumber_at_dinner(tab: BrowserTab) {
  expect tab.texts(css("dd"))[0] == "Gerald, Gus the plumber, the Great Alonzo and Biscuit"
  for name in ["gerald", "plumber", "magician", "dog"] {
    expect drawn(tab, ["[data-figure={name}]"]) == [1]
  }

  expect drawn(tab, [".flood"]) == [0]
}

test "the plumber comes on Sunday if he's asked, in his turn among the guests" {
  set_time_limit(120s)
  tab = open_kitchen()
  load(tab, idle_nights(5))
  drag(tab, magnet_of(tab, "“Ask to dinner”"), 474, 48)
  expect tab.has_text(css(".forecast"), "Dad: Ask to dinner → the plumber's card")
  pass_nights(tab, 2)
  expect_the_plumber_at_dinner(tab)
}

test "asking the plumber to dinner also fixes the leak" {
  set_time_limit(120s)
  tab = open_kitchen()
  drag(tab, call_him, 370, 200)
  pass_nights(tab, 1)
  drag(tab, magnet_of(tab, "“Call him”"), 400, 220)
  pass_nights(tab, 4)
  expect not tab.texts(css(".met .goal")).has("The floor stays dry")
  drag(tab, magnet_of(tab, "“Ask to dinner”"), 510, 24)
  wake_up(tab)
  expect tab.texts(css("figure:has(.stage [data-figure=plumber]) .earned"))
    == ["★ The floor stays dry"]
  tab.click("Lights out")
  pass_nights(tab, 1)
  expect_the_plumber_at_dinner(tab)
}

test "calling the plumber and paying him don't make him a guest" {
  tab = open_tab("/")
  expect tab.has_text(css(".forecast"), "Dad: Call him → the plumber's card")
  pass_nights(tab, 2)
  expect tab.has_text(css(".forecast"), "Dad: Pay this → the plumber's bill")
  pass_nights(tab, 5)
  expect tab.texts(css("dd"))[0] == "Gerald, Dr. Payne, the Great Alonzo and Biscuit"
  expect drawn(tab, ["[data-figure=plumber]"]) == [0]
}
