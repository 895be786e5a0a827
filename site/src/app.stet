// A keyboard made of gridlocked cars.
import ./driver
import ./signals { LightControls }
import ./stage { Stage }
import ./street
import ./strip { Forecast, Strip }

task keep_time {
  var last_frame = (await Window.next_frame()).floor()
  loop {
    // Rounding the times, and not the gaps between them, keeps the clock from drifting.
    now = (await Window.next_frame()).floor()
    step = (now - last_frame).to_int_clamped(0, driver.longest_step)
    last_frame = now
    street.advance(step)
  }
}

view Page() {
  <main class="dark">
    <header>
      <h1>"Traffic Jam " <span>"Horn Section"</span></h1>
      <p>"Every car has one note. Play the keys, and the nearest rested driver honks it."</p>
    </header>
    <div class="instrument">
      <Stage/>
      <section class="dashboard">
        <Forecast/>
        <div class="octaves">
          for lowest in [0, 12] {
            <div><Strip stocks={street.stocks[lowest..lowest + 12]}/></div>
          }
        </div>
      </section>
    </div>
    <aside><LightControls/></aside>
  </main>
}
