// What the page tells the player has to be true of the week's own door.
import test_tabs { css, open_tab }
import ../helpers as page { drag, load, magnet_of, open_kitchen }
import ../rules/sheets { Paper }
import ./schedule { first_door }

with test_tabs

test "the first night's advice can be followed, and changes the morning for the better" {
  (twist, advice, title, x, y, plan) = each(
    (
      Twist.ordinary,
      "“Call him” down beside his photo",
      "“Call him”",
      450,
      290,
      "Mom: Call him → Grandpa's photo",
    ),
    (
      Twist.mom_away,
      "his photo up beside “Call him”",
      "Grandpa's photo",
      280,
      230,
      "Mom: Call him → Grandpa's photo",
    ),
    (
      Twist.step_stool,
      "the electric bill down just out of Pip's view",
      "the electric bill",
      222,
      260,
      "Mom: Pay this → the electric bill",
    ),
    (
      Twist.fresh_wax,
      "“Call him” all the way across to his photo",
      "“Call him”",
      480,
      44,
      "Dad: Call him → Grandpa's photo",
    ),
  )
  tab = open_kitchen()
  load(tab, [], twist: twist)
  expect tab.has_text(css(".advice"), advice) and not tab.texts(css(".forecast li")).has(plan)
  drag(tab, magnet_of(tab, title), x, y)
  expect tab.texts(css(".forecast li")).has(plan)
}

test "the hint about the date says where it really starts" {
  (twist, place, cover) = each<(Twist, Str, Paper?)>(
    (:ordinary, "behind the dragon, far too low", :dragon),
    (:mom_away, "behind the science homework, too low for Mom or Dad", :volcano),
    (:step_stool, "at the bottom of the door, where nobody sees it", none),
    (:fresh_wax, "behind the pony, far too low", :pony),
  )
  tab = open_tab("/")
  load(tab, [], twist: twist)
  tab.click(css(".goal", text: "A grown-up remembers"))
  expect tab.is_visible(
    "The date starts out {place}. A grown-up needs it beside “Don't forget!” or “Call him”."
  )

  door = first_door(twist)
  date = door.find(:paper(:birthday)) else panic("the date isn't up")
  over = door.pins.filter(pin => pin != date and pin.outline().overlaps(date.writing()))
  expect over.size <= 1 and over.first()?.sheet.as_paper() == cover
  expect date.writing().top > if cover is none { 620 } else { 440 }
}
