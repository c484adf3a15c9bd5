import ./story/schedule { first_door }
import ./views/fridge { Fridge, StillDoor }

view Page() {
  <main class="kitchen light">
    <Fridge><StillDoor door={first_door()}/></Fridge>
  </main>
}
