// The sentences that the page builds.
import ./neighbors { Aim }

pub fn angle(degrees: Int) -> Text {
  if degrees == 0 { return "straight up" }
  "{degrees.abs()}° {if degrees < 0 { "left" } else { "right" }}"
}

pub fn aim(throw: Aim) -> Text { "{angle(throw.angle)}, {throw.strength}" }
