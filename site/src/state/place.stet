// Which of the page's three rooms is showing, and whether the help is over it.
import ./desk

pub type Place = desk | nest | stage

pub var current = Place.desk
pub var shows_help = false

// A fader that's no longer drawn would never hear that its finger was lifted.
pub fn go(next: Place) {
  desk.lift_all()
  @current = next
}

// A key that's down as the help opens mustn't stay held.
pub fn open_help() {
  desk.lift_all()
  @shows_help = true
}

pub fn close_help() { @shows_help = false }
