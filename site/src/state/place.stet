// Which of the page's three rooms is showing.
import ./desk

pub type Place = desk | nest | stage

pub var current = Place.desk

// A fader that's no longer drawn would never hear that its finger was lifted.
pub fn go(next: Place) {
  desk.lift_all()
  @current = next
}
