import ./board { Board }
import ./scene
import ./tour

view Page() {
  live crowd = tour.puzzle_in(:auckland).crowd

  <main class="dark">
    <h1>"Ten Seconds to Midnight"</h1>
    <Board plaza={@crowd.plaza} figures={scene.before_count(@crowd, 10)}/>
  </main>
}
