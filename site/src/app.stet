import ./game
import ./hand
import ./save
import ./views/daytime { DayDesk, DayDoor }
import ./views/drawer { Drawer }
import ./views/finale { Finale, Reckoning }
import ./views/fridge { Fridge }
import ./views/goals { Goals }
import ./views/masthead { Masthead }
import ./views/night_desk { NightDesk }
import ./views/night_door { NightDoor }
import ./views/unread_save { UnreadSave }

view Page() {
  if save.shows_unread_notice { <UnreadSave/> }
  <main
    id="kitchen"
    class="kitchen light"
    class.night={game.today is none}
    on.keydown.escape={hand.clear()}
  >
    <header><Masthead twist={game.twist}/></header>
    if game.today is some(today) {
      <Fridge is_night={false}><DayDoor/></Fridge>
      <div class="desk"><DayDesk day={today}/></div>
    } else if game.this_week.tomorrow() is some(tomorrow) {
      <Fridge is_night={true}><NightDoor/></Fridge>
      <div class="desk">
        <NightDesk tomorrow={tomorrow}/>
        <Goals key={game.twist} twist={game.twist} party={game.this_week.party}/>
      </div>
    } else {
      <Finale week={game.this_week}/>
      <div class="desk">
        <Reckoning week={game.this_week}/>
        <Goals key={game.twist} twist={game.twist} party={game.this_week.party}/>
      </div>
    }
    <Drawer/>
  </main>
}
