import ./game
import ./hand
import ./views/fridge { Fridge }
import ./views/night_desk { NightDesk }
import ./views/night_door { NightDoor }

view Page() {
  <main class="kitchen light night" on.keydown.escape={hand.clear()}>
    <Fridge is_night={true}><NightDoor/></Fridge>
    <div class="desk">
      if game.this_week.tomorrow() is some(tomorrow) { <NightDesk tomorrow={tomorrow}/> }
    </div>
  </main>
}
