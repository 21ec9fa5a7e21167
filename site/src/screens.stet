// The screens on which books are scanned or have buttons.
import router

pub type Screen = desk | card(number: Text) | my_card | other

// This changes as soon as a link is followed, while the last screen may still be in sight.
pub live opened: Screen = match router.segments() {
  [] => :my_card
  ["desk"] => :desk
  ["desk", number] => :card(number)
  else => :other
}
