// The state of the interface, and how the player moves between screens. This module knows nothing
// about drawing or keys.
import ./cases { CaseNumber }
import ./inquiry { Inquiry }
import ./village { Direction }

pub type Screen = title | village | night

pub data App { inquiry: Inquiry, screen: Screen = :title, is_confirming_quit: Bool = false }

pub fn App.new(number: CaseNumber) -> App { App { inquiry: Inquiry.new(cases.deal(number)) } }

// Goes back to the village, unless the day has ended in the meantime.
pub fn App.go_outside(edit self) {
  @screen = if @inquiry.daylight.is_dark() { :night } else { :village }
}

pub fn App.walk(edit self, direction: Direction) {
  _ = @inquiry.walk(direction)
  @go_outside()
}

pub fn App.end_night(edit self) {
  if @inquiry.sleep() { @go_outside() }
}
