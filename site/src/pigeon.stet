// The pigeon is the player's ears. "Nearest" is measured from it, and so is the stereo.
import ./game

// A dotted line goes to each car that it hears.
pub view Earshot() {
  for car in game.honking {
    <line
      class="earshot"
      x1={game.listener.x}
      y1={game.listener.y}
      x2={car.spot().x}
      y2={car.spot().y}
    />
  }
}

pub view Pigeon() {
  <g
    id="pigeon"
    class.startled={not game.honking.is_empty()}
    transform="translate({game.listener.x} {game.listener.y})"
  >
    <circle class="halo" r="36"/>
    for side in [1, -1] {
      <g transform="scale({side} 1)">
        <g class="wing">
          <path d="M5 -9q18 -10 38 5l-7 2l2 4l-7 0l0 5l-7 -1l-2 5l-17 -2z"/>
          <path class="bars" d="M17 -6l-3 12M23 -6l-3 11"/>
        </g>
      </g>
    }
    <path class="tail" d="M-5 12l-5 18q10 5 20 0l-5 -18z"/>
    <ellipse class="back" cy="2" rx="10" ry="17"/>
    <ellipse cy="-10" rx="8" ry="6" fill="#45c4a4"/>
    <path d="M-3 -23l3 -8l3 8z" fill="#ffb454"/>
    <circle class="back" cy="-17" r="7"/>
    <path class="headband" d="M-8 -17h16"/>
    <path class="earcups" d="M-9 -19v4M9 -19v4"/>
  </g>
}
