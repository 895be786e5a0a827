// A car that has come to rest, for the tests of any rule. A test gives only what it's about.
pub fn standing_car(
  note: Note = 0,
  id: Int = 0,
  kind: Kind = :sedan,
  lane: Lane = Lane { road: :avenue, number: 1 },
  nose: F64 = 0.0,
  driver: Driver = :rested,
  is_leaving: Bool = false,
) -> Car {
  Car { id, kind, note, lane, nose, goal: nose, driver, is_leaving }
}
