import test_tabs { css, open_tab }
import ../helpers { load }
import ../story/helpers as weeks { idle_nights }

with test_tabs

test "each night, the page names the week and its twist" {
  (twist, words) = each(
    (Twist.ordinary, "Week 1: An ordinary week. Everyone is home"),
    (Twist.mom_away, "Week 2: Mom's away. Mom is gone from Tuesday to Friday"),
    (Twist.step_stool, "Week 3: The step stool. Pip is up on a stool"),
    (Twist.fresh_wax, "Week 4: Fresh wax. Only two magnets creep"),
  )
  tab = open_tab("/")
  for count in 0..7 {
    load(tab, idle_nights(count), twist: twist)
    expect tab.texts(css(".twist"))[0].starts_with(words)
  }
}
