// Which of the page's two rooms is showing.
import ./desk

pub type Place = desk | nest

pub var current = Place.desk

// A fader that's no longer drawn would never hear that its finger was lifted.
pub fn go(next: Place) {
  desk.lift_all()
  @current = next
}
