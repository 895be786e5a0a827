// A speaker that makes no sound. A test reads what it was asked for in `Speaker.start.calls`.
pub data Eavesdropper {}

pub Eavesdropper is Speaker {
  fn wake(self, _volume: F64) {}
  fn start(self, _car: Int, _blast: Blast) {}
  fn stop(self, _car: Int) {}
}
