// How to play. The examples are run by the game's own rules, so they can't disagree with it.
import widgets/shortcuts
import ./board { Board }
import ./game { Game }
import ./keys
import ./modal { Modal }
import ./scene
import ./sketch

pub view Help(on.close) {
  <Modal title="How to play" class="help" aria-label="How to play" on.close={on.close()}>
    <p>
      "Before each number from 10 to 1 is called, step onto a free spot or stand still. The clock waits "
      "for you. You win if you’re beside Robin after the last count, and a corner isn’t close enough."
    </p>
    <div class="examples">
      <Example title="Hats divide the count" crowd={". 2> . 5v\nP 3> F ."}>
        "On 10, twos and fives step the way that their arrows point. Threes wait for 9."
      </Example>
      <Example title="A step pushes the line" crowd={"2> P F .\n. . 5> 7<"}>
        "Everyone ahead is shoved along. Whoever goes over the edge is gone."
      </Example>
      <Example title="Opposing pushes cancel" crowd={"2> P 5< .\nF 5> . 10<"}>
        "Nobody gives way, however many push. It’s the same when both sides want one gap."
      </Example>
      <Example title="Rows go before columns" crowd={". . . F\n2> 5^ P ."}>
        "Those who face left or right go first, and then those who face up or down."
      </Example>
    </div>
    <p>
      "A dashed ring shows where you or Robin will be shoved if you stand still, or make the move that "
      "you’re pointing at or have tabbed to. "
      "Pick a number in the countdown to see who it calls, or to go back to it. "
      "If you’ve just tabbed to a button, Space presses it."
    </p>
    <shortcuts.Sheet class="keys" commands={keys.commands}/>
  </Modal>
}

view Example(title: Str, crowd: Str, children: view()) {
  live game = Game(sketch.read_crowd(crowd) else panic("the example can't be read"))
  live scenes = scene.turn(@game, :stay)
  var index = 0

  task replay {
    loop {
      await sleep(1100ms)
      @index = (@index + 1) % @scenes.size
    }
  }

  <figure>
    <div aria-hidden="true"><Board plaza={@game.crowd.plaza} scene={@scenes[@index]}/></div>
    <figcaption><b>{title}</b><span>children()</span></figcaption>
  </figure>
}
