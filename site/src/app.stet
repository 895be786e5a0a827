// A keyboard made of gridlocked cars.
import ./stage { Stage }

view Page() {
  <main class="dark"><Stage/></main>
}
