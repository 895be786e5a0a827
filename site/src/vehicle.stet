// A car in its place on the road, with its note on its roof.
import ./bodywork { Bodywork }
import ./car { Car }
import ./notes

pub fn placement(car: Car) -> Text {
  (x, y) = car.middle()
  "translate({x.to_fixed(1)} {y.to_fixed(1)})"
}

pub view Vehicle(car: Car, ...g) {
  <g
    class="car pitch-{car.note % 12}"
    class.leaving={car.is_leaving}
    class.honking={car.is_honking()}
    class.calming={car.driver is :calming(_, _)}
    transform={placement(car)}
    ...
  >
    <g transform="rotate({car.lane.road.degrees})">
      if car.is_leaving {
        length = car.kind.length + 6.0
        <rect class="leaving-mark" x={-length / 2.0} y="-23" width={length} height="46" rx="11"/>
      }
      <g class="body"><Bodywork kind={car.kind}/></g>
    </g>
    <g class="roundel">
      <circle r="13.5"/>
      <text y="4.5" class.sharp={notes.is_sharp(car.note)}>{notes.name(car.note)}</text>
    </g>
    if not car.is_rested() {
      <circle
        class="patience"
        r="16"
        pathLength="1"
        stroke-dasharray="{car.driver.patience().to_fixed(2)} 1"
      />
    }
  </g>
}
