// What a honk looks like: rings that spread from the car, and a word in a speech bubble.
import ./car { Car }
import ./roads
import ./vehicle

pub view Honk(car: Car) {
  live spot = car.spot()

  // The bubble stays inside the picture, even for a car at its edge.
  live x = @spot.x.clamp(70, roads.width - 70)
  live y = if @spot.y < 80 { @spot.y + 46 } else { @spot.y - 46 }
  live half_width = 14 + 7 * car.kind.cry.size

  <g class="honk pitch-{car.note % 12}">
    <g transform={vehicle.placement(car)}>
      for _ in 0..3 { <circle class="ring" r="90"/> }
    </g>
    <g transform="translate({@x} {@y}) rotate({car.id % 5 * 4 - 8})">
      <g class="cry">
        <rect x={-@half_width} y="-16" width={@half_width * 2} height="32" rx="14"/>
        <path d={if @y < @spot.y { "M-8 14l8 14l8 -14" } else { "M-8 -14l8 -14l8 14" }}/>
        <text y="7">{car.kind.cry}</text>
      </g>
    </g>
  </g>
}
