import ../rules/helpers as doors { expect_a_player_could_drag }
import ../rules/night { Night }
import ./helpers { idle_nights }
import ./tours { winning_nights }
import ./twist { household_on }
import ./week { Week }

test "every week is forgotten if nothing is moved, and has errands to watch each morning" {
  for twist in Twist.all {
    week = Week.after(twist, idle_nights(7))
    expect week.party.ending() == :forgotten
    expect week.days.all(day => not day.panels.is_empty())
  }
}

test "every week can be won by drags that a player could make" {
  for twist in Twist.all {
    var week = Week.after(twist, [])
    for slides in winning_nights(twist) {
      var night = Night(week.door, twist.surface)
      for slide in slides {
        expect_a_player_could_drag(night, slide)
        expect night.slide(slide)
      }

      week.live_through(slides)
    }

    expect week.tomorrow() is none and week.party.score() == 7 and week.party.ending() == :perfect
  }
}

test "Mom is away on the mornings of Tuesday to Friday in her week, and runs no errands on them" {
  away = Weekday.all.filter(weekday => not household_on(:mom_away, weekday).is_home(:mom))
  expect away == [:tuesday, :wednesday, :thursday, :friday]

  // Her bill and her recipe are at her height from Monday evening on.
  days = Week.after(:mom_away, idle_nights(7)).days
  busy = days.filter(day => day.panels.any(panel => panel.visit.errand.reader == :mom))
  expect busy.map(day => day.weekday) == [:monday, :saturday]
}

test "Pip is on his stool all week, and what he brings home goes up at that height" {
  expect Weekday.all.all(weekday => household_on(:step_stool, weekday) == :pip_on_stool)
  week = Week.after(:step_stool, idle_nights(1))
  expect week.panels().map(panel => panel.visit.errand.reader) == [:dad, :dad, :pip, :josie]
  notice = week.door.find(:paper(:final_notice)) else panic("Pip didn't pay the bill")
  expect notice.writing().top >= 90 and notice.writing().bottom <= 340
}

test "in every week, “Ask to dinner” turns up late, as its hint says" {
  for twist in Twist.all {
    expect not first_sheets(twist)
      .any(((sheet, _, _)) => sheet is :note(note) and note.verb == :invite)
    first = Weekday.all.first_where(evening => {
      arrivals(twist, evening).any(arrival => arrival is :note(:invite, _))
    })

    expect first == :thursday
  }
}
