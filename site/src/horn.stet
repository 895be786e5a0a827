// What a car's horn sounds like from where the listener is. speaker.stet turns this into sound.
import ./car { Car, Kind }
import ./notes
import ./roads { Spot }

pub type Wave = brassy | hollow | soft

pub data Tone {
  wave: Wave,
  // The pitch that the horn's bell rings at, in hertz, whatever note it plays.
  bell: F64,
  // A horn starts this many cents flat, and takes about `scoop_seconds` to swoop up to its note.
  scoop: F64,
  scoop_seconds: F64,
  // How much the horn rattles, from 0 to 1.
  rattle: F64 = 0.0,
}

table tone_of(kind: Kind) -> Tone {
  :truck   => Tone { wave: :brassy, bell: 620.0, scoop: 160.0, scoop_seconds: 0.09, rattle: 0.1 }
  :bus     => Tone { wave: :hollow, bell: 800.0, scoop: 110.0, scoop_seconds: 0.07 }
  :pickup  => Tone { wave: :brassy, bell: 1050.0, scoop: 90.0, scoop_seconds: 0.05, rattle: 0.25 }
  :jalopy  => Tone { wave: :brassy, bell: 1250.0, scoop: 700.0, scoop_seconds: 0.1, rattle: 0.45 }
  :sedan   => Tone { wave: :brassy, bell: 1700.0, scoop: 50.0, scoop_seconds: 0.03 }
  :taxi    => Tone { wave: :hollow, bell: 2100.0, scoop: 40.0, scoop_seconds: 0.02 }
  :bubble  => Tone { wave: :soft, bell: 1300.0, scoop: 240.0, scoop_seconds: 0.05 }
  :scooter => Tone { wave: :brassy, bell: 2900.0, scoop: 70.0, scoop_seconds: 0.02, rattle: 0.15 }
}

// `pan` goes from -1 on the left to 1 on the right. A horn has two reeds, `beating` cents apart.
pub data Blast { hertz: F64, tone: Tone, beating: F64, pan: F64, loudness: F64 }

pub fn Blast.new(car: Car, listener: Spot) -> Blast {
  tone = tone_of(car.kind)
  distance = F64(listener.distance_squared(car.spot())).sqrt()
  Blast {
    hertz: notes.hertz(car.note),
    tone: Tone { ..tone, bell: tone.bell * (1.2 - 0.4 * car.wear) },
    beating: 5.0 + 14.0 * car.wear,
    pan: (F64(car.spot().x - listener.x) / 280.0).tanh(),
    loudness: 800.0 / (800.0 + distance),
  }
}
