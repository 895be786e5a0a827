// A keyboard made of gridlocked cars.
import ./driver
import ./game
import ./hands { Hands }
import ./help { Help }
import ./jam { Jam }
import ./keyboard { Keyboard }
import ./looper { Looper }
import ./signals { LightControls }
import ./songbook { Songbook }
import ./sound { Volume }
import ./speaker { Speaker, WebAudio }
import ./stage { Stage }
import ./strip { Bulletin }

with Speaker = WebAudio {}

// No handler or task goes around `game.press`, to make a car honk or a horn sound by itself.
claim never uses Jam.press except [game.press]
claim never uses Speaker.start except [game.press]

// Only one function asks for a new jam, and only one replaces all the cars.
claim never uses Jam.ask_for_new_jam except [game.ask_for_new_jam]
claim never uses Jam.renew except [game.try_new_jam]

// Nothing else writes over the saved loop.
claim never uses Storage.set except [looper.finish_if_closed]

task keep_time {
  var last_frame = (await Window.next_frame()).floor()
  loop {
    // Rounding the times, and not the gaps between them, keeps the clock from drifting.
    now = (await Window.next_frame()).floor()
    step = (now - last_frame).to_int_clamped(0, driver.longest_step)
    last_frame = now
    game.advance(step)
    if not game.gridlock.pauses_playback() {
      songbook.play_on(step)
      looper.play_on(step)
    }

    // A recording never pauses. It goes last, so a loop that closes itself plays from the next
    // frame.
    looper.record_on(step)
  }
}

view Page() {
  <Hands class="dark">
    <header>
      <h1>"Traffic Jam " <span>"Horn Section"</span></h1>
      <p>"Every car has one note. Play it, and the rested driver nearest the pigeon honks."</p>
    </header>
    <div class="instrument">
      <Stage/>
      <section class="dashboard">
        <Bulletin/>
        <Keyboard/>
      </section>
    </div>
    <aside>
      <LightControls/>
      <Songbook/>
      <Looper/>
      <footer><Volume/><Help/></footer>
    </aside>
  </Hands>
}
