// What the page says has to be true of whichever week is showing.
import test_tabs { BrowserTab, css, open_tab }
import ../helpers { drag, load, magnet_of, open_kitchen, pass_nights }
import ../rules/sheets { Paper }
import ../story/helpers as weeks { idle_nights }
import ../story/plans { arrivals, first_sheets }
import ../story/schedule { first_door }
import ../story/twist { Twist, Weekday }

with test_tabs

test "each night, the page names the week and its twist" {
  (twist, words) = each(
    (Twist.ordinary, "Week 1: An ordinary week. Everyone is home"),
    (Twist.mom_away, "Week 2: Mom's away. Mom is gone from Tuesday to Friday"),
    (Twist.step_stool, "Week 3: The step stool. Pip is up on a stool"),
    (Twist.fresh_wax, "Week 4: Fresh wax. Only two magnets creep"),
  )
  tab = open_tab("/")
  for count in 0..7 {
    load(tab, idle_nights(count), twist: twist)
    expect tab.texts(css(".twist"))[0].starts_with(words)
  }
}

test "the first night's advice can be followed, and changes the morning for the better" {
  (twist, advice, title, x, y, plan) = each(
    (
      Twist.ordinary,
      "“Call him” down beside his photo",
      "“Call him”",
      450,
      290,
      "Mom: Call him → Grandpa's photo",
    ),
    (
      Twist.mom_away,
      "his photo up beside “Call him”",
      "Grandpa's photo",
      280,
      230,
      "Mom: Call him → Grandpa's photo",
    ),
    (
      Twist.step_stool,
      "the electric bill down just out of Pip's view",
      "the electric bill",
      222,
      260,
      "Mom: Pay this → the electric bill",
    ),
    (
      Twist.fresh_wax,
      "“Call him” all the way across to his photo",
      "“Call him”",
      480,
      44,
      "Dad: Call him → Grandpa's photo",
    ),
  )
  tab = open_kitchen()
  load(tab, [], twist: twist)
  expect tab.has_text(css(".advice"), advice) and not tab.texts(css(".forecast li")).has(plan)
  drag(tab, magnet_of(tab, title), x, y)
  expect tab.texts(css(".forecast li")).has(plan)
}

test "the hint about the date says where it really starts" {
  (twist, place, cover) = each<(Twist, Str, Paper?)>(
    (:ordinary, "behind the dragon, far too low", :dragon),
    (:mom_away, "behind the science homework, too low for Mom or Dad", :volcano),
    (:step_stool, "at the bottom of the door, where nobody sees it", none),
    (:fresh_wax, "behind the pony, far too low", :pony),
  )
  tab = open_tab("/")
  load(tab, [], twist: twist)
  tab.click(css(".goal", text: "A grown-up remembers"))
  expect tab.is_visible(
    "The date starts out {place}. A grown-up needs it beside “Don't forget!” or “Call him”."
  )

  door = first_door(twist)
  date = door.find(:paper(:birthday)) else panic("the date isn't up")
  over = door.pins.filter(pin => pin != date and pin.outline().overlaps(date.writing()))
  expect over.size <= 1 and over.first()?.sheet.as_paper() == cover
  expect date.writing().top > if cover is none { 620 } else { 440 }
}

test "in every week, “Ask to dinner” turns up late, as its hint says" {
  for twist in Twist.all {
    expect not first_sheets(twist)
      .any(((sheet, _, _)) => sheet is :note(note) and note.verb == :invite)
    first = Weekday.all.first_where(evening => {
      arrivals(twist, evening).any(arrival => arrival is :note(:invite, _))
    })

    expect first == :thursday
  }
}

test "the house rules are those of the week that's showing" {
  tab = open_tab("/")
  for twist in Twist.all {
    load(tab, [], twist: twist)
    tab.click("House rules")
    rules = tab.texts(css(".house-rules b"))
    expect rules[0]
      == "{if twist == :fresh_wax { "Two" } else { "Three" }} magnets creep each night,"
    expect rules.has("Mom is away from Tuesday to Friday,") == (twist == :mom_away)
    expect rules.has("Pip is on a stool all week,") == (twist == :step_stool)
    tab.click("Close")
  }
}

fn advice_on(tab: BrowserTab, title: Str) -> Text {
  tab.focus(title)
  tab.texts(css(".advice"))[0]
}

test "a sheet at Mom's height is out of view while she's away, and not once she's back" {
  tab = open_tab("/")
  load(tab, idle_nights(1), twist: :mom_away)
  expect advice_on(tab, "“Make this”").contains("Nobody can read it at that height.")
  expect tab.texts(css(".forecast .unread")).has("Nobody: Make this is out of everyone's view")
  expect advice_on(tab, "the electric bill").contains("Nobody can read it at that height.")
  pass_nights(tab, 4)
  expect advice_on(tab, "the electric bill").contains(": Mom can read it.")
  expect tab.texts(css(".forecast li")).has("Mom: Make this → the kale recipe")
}
