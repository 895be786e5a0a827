// A keyboard made of gridlocked cars.
import ./driver
import ./hands { Hands }
import ./help { Help }
import ./jam { Jam }
import ./keyboard { Keyboard }
import ./signals { LightControls }
import ./looper { Looper }
import ./songbook { Songbook }
import ./sound { Volume }
import ./speaker { Speaker, WebAudio }
import ./stage { Stage }
import ./street
import ./strip { Bulletin }

with Speaker = WebAudio {}

// No handler or task goes around `street.press`, to make a car honk or a horn sound by itself.
claim never uses Jam.press except [street.press]
claim never uses Speaker.start except [street.press]

// Only one function asks for a new jam, and only one replaces all the cars.
claim never uses Jam.ask_for_new_jam except [street.ask_for_new_jam]
claim never uses Jam.renew except [street.try_new_jam]

// Nothing else writes over the saved loop.
claim never uses Storage.set except [looper.finish_if_closed]

task keep_time {
  var last_frame = (await Window.next_frame()).floor()
  loop {
    // Rounding the times, and not the gaps between them, keeps the clock from drifting.
    now = (await Window.next_frame()).floor()
    step = (now - last_frame).to_int_clamped(0, driver.longest_step)
    last_frame = now
    street.advance(step)
    if not street.gridlock.pauses_playback() {
      songbook.play_on(step)
      looper.play_on(step)
    }

    // A recording never pauses. It goes last, so a loop that closes itself plays from the next
    // frame.
    looper.record_on(step)
  }
}

view Page() {
  <Hands class="dark">
    <header>
      <h1>"Traffic Jam " <span>"Horn Section"</span></h1>
      <p>"Every car has one note. Play it, and the rested driver nearest the pigeon honks."</p>
    </header>
    <div class="instrument">
      <Stage/>
      <section class="dashboard">
        <Bulletin/>
        <Keyboard/>
      </section>
    </div>
    <aside>
      <LightControls/>
      <Songbook/>
      <Looper/>
      <footer><Volume/><Help/></footer>
    </aside>
  </Hands>
}
