// What each kind of vehicle looks like from above. Each is centered on the origin and faces right.
import ./car { Kind }

pub view Bodywork(kind: Kind) {
  live front = kind.length / 2.0
  live side = if kind == :scooter { 7.0 } else { kind.breadth / 2.0 }

  <rect
    class="shadow"
    x={2.0 - @front}
    y={2.0 - @side}
    width={kind.length + 1.0}
    height={@side * 2.0 + 2.0}
    rx="10"
  />
  match kind {
    :truck => <Truck/>
    :bus => <Bus/>
    :pickup => <Pickup/>
    :jalopy => <Jalopy/>
    :sedan => <Sedan/>
    :taxi => <Taxi/>
    :bubble => <Bubble/>
    :scooter => <Scooter/>
  }
  <path class="headlights" d="M{@front - 2.0} {6.0 - @side}v4M{@front - 2.0} {@side - 6.0}v-4"/>
  <path class="taillights" d="M{1.0 - @front} {6.0 - @side}v4M{1.0 - @front} {@side - 6.0}v-4"/>
}

view Truck() {
  <path class="tires" d="M-46 -19h22M-46 19h22M34 -18h12M34 18h12"/>
  <rect class="paint" x="24" y="-18" width="32" height="36" rx="7"/>
  <path class="glass" d="M41 -14l7 -1q4 15 0 30l-7 -1z"/>
  <rect class="pale" x="-56" y="-20" width="82" height="40" rx="3"/>
  <path class="ribs" d="M-46 -20v40M-36 -20v40M-26 -20v40M-16 -20v40M16 -20v40"/>
  <rect class="paint" x="-56" y="-8" width="82" height="16"/>
}

view Bus() {
  <rect class="paint" x="-61" y="-20" width="122" height="40" rx="8"/>
  <path class="glass" d="M49 -16h5q5 16 0 32h-5z"/>
  <path class="windows" d="M-53 -17h98M-53 17h98"/>
  <rect class="pale" x="-52" y="-10" width="28" height="20" rx="4"/>
  <path class="ribs" d="M-45 -7v14M-38 -7v14M-31 -7v14"/>
  <rect class="pale" x="24" y="-8" width="16" height="16" rx="3"/>
}

view Pickup() {
  <path class="tires" d="M-32 -17h13M-32 17h13M20 -17h13M20 17h13"/>
  <rect class="paint" x="-41" y="-18" width="82" height="36" rx="7"/>
  <rect class="dark" x="-37" y="-14" width="23" height="28" rx="2"/>
  <rect x="-34" y="-11" width="13" height="13" rx="1" fill="#d9b380"/>
  <path class="glass" d="M14 -13l8 -2q5 15 0 30l-8 -2z"/>
  <path class="ribs" d="M28 -6h9M28 6h9"/>
}

view Jalopy() {
  <path class="fenders" d="M-27 -13h12M-27 13h12M16 -13h13M16 13h13"/>
  <path class="paint" d="M-28 -14h42l19 6v16l-19 6h-42q-6 0-6 -6v-16q0 -6 6 -6z"/>
  <rect x="-27" y="-11" width="40" height="22" rx="4" fill="#6b4032"/>
  <path d="M16 -12v24M19 0h14" stroke="#fff6e0" stroke-width="2"/>
}

view Sedan() {
  <path class="tires" d="M-27 -16h11M-27 16h11M16 -16h11M16 16h11"/>
  <rect class="paint" x="11" y="-21" width="4" height="42" rx="2"/>
  <rect class="paint" x="-36" y="-17" width="72" height="34" rx="11"/>
  <rect class="glass" x="-24" y="-14" width="47" height="28" rx="8"/>
  <path class="paint" d="M-22 -15l7 3h28l8 -3l-7 5v20l7 5l-8 -3h-28l-7 3l5 -5v-20z"/>
}

view Taxi() {
  <Sedan/>
  <path class="checks" d="M26 -11v22M29 -8v18M-27 -11v22M-30 -8v18"/>
}

view Bubble() {
  <path class="tires" d="M-17 -14h8M-17 14h8M9 -14h8M9 14h8"/>
  <rect class="paint" x="-26" y="-16" width="52" height="32" rx="14"/>
  <ellipse class="glass" cx="1" rx="20" ry="13"/>
}

view Scooter() {
  <path class="tires" d="M-24 0h48"/>
  <rect class="paint" x="-23" y="-8" width="46" height="16" rx="8"/>
  <rect class="paint" x="-25" y="-10" width="13" height="20" rx="2"/>
  <path d="M15 -13q5 13 0 26" fill="none" stroke="#dcdcef" stroke-width="3" stroke-linecap="round"/>
}
