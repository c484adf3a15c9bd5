import ./game
import ./hand
import ./views/daytime { DayDesk, DayDoor }
import ./views/fridge { Fridge }
import ./views/goals { Goals }
import ./views/masthead { Masthead }
import ./views/night_desk { NightDesk }
import ./views/night_door { NightDoor }

view Page() {
  is_night = game.today is none

  <main class="kitchen light" class.night={is_night} on.keydown.escape={hand.clear()}>
    <header><Masthead/></header>
    <Fridge is_night={is_night}>
      if is_night { <NightDoor/> } else { <DayDoor/> }
    </Fridge>
    <div class="desk">
      if game.today is some(today) {
        <DayDesk day={today}/>
      } else if game.this_week.tomorrow() is some(tomorrow) {
        <NightDesk tomorrow={tomorrow}/>
        <Goals party={game.this_week.party}/>
      }
    </div>
  </main>
}
