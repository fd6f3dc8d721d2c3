import ./board { Board }
import ./controls
import ./countdown { Countdown }
import ./forecast { Forecast }
import ./keys
import ./play
import ./report
import ./targets { Targets }

view Page() {
  <div class="night dark" on.keydown={keys.press(event)}>
    <header>
      <h1>"Ten Seconds to Midnight"</h1>
    </header>
    <main>
      <section class="brief">
        <p class="goal">"Be right beside " <b>"Robin"</b> " when the count runs out."</p>
      </section>
      <div class="stage" class.over={play.shown_ending is not none}>
        <Board plaza={play.game.crowd.plaza} scene={play.shown}>
          if play.is_settled {
            <Targets/>
            <Forecast/>
          }
        </Board>
      </div>
      <section class="desk">
        <report.Status/>
        if play.shown_ending is some(ending) {
          <report.Result ending={ending}/>
        } else {
          <controls.Pad/>
        }
        <controls.Tools/>
      </section>
      <Countdown/>
    </main>
  </div>
}
