// Where each person stands, how they look and what they say, as a trip is played back.
import ./art/people { Mood, Pose }
import ./game { Game }
import ./neighbors { Neighbor }
import ./script { Beat, Deed }
import ./street { Owner, Spot, Street }

// People stand this far behind a zucchini that they hold.
const arm_length = 22

// On a phone, a wish's bubble reaches this far to each side of where it's drawn.
const bubble_left = 54
const bubble_right = 82

// `wish_shift` keeps the bubble over their own yard, clear of the next one and of the street's end.
pub data Actor {
  person: Owner,
  x: Int,
  height: Int,
  facing: Int,
  pose: Pose,
  mood: Mood,
  wish_shift: Int,
}

// `beats` are those that have begun, and are empty between throws.
pub fn actor(game: Game, yard: Int, beats: [Beat], your_angle: Int) -> Actor {
  plan = game.street
  person = plan.owners[yard]
  angle = if person is :neighbor(neighbor) { Int(neighbor.angle) } else { your_angle }
  facing = if angle < 0 { -1 } else { 1 }
  part: read Beat? = beats.last_where(beat => beat.actor == person)
  spot = part?.spot else waiting_place(plan, yard)
  (pose, mood) = if beats.last() is some(now) and now.actor == person {
    bearing(now.deed)
  } else if game.standing() == :won {
    (Pose.cheering, Mood.glad)
  } else if beats.is_empty() and person == :you {
    (Pose.holding, Mood.calm)
  } else {
    (Pose.standing, Mood.calm)
  }

  left_fence = yard * plan.yard_width()
  x = (spot.x - facing * arm_length).clamp(left_fence + 18, left_fence + plan.yard_width() - 18)
  wish_x = x.clamp(left_fence + bubble_left, left_fence + plan.yard_width() - bubble_right)
  Actor { person, x, height: spot.height, facing, pose, mood, wish_shift: wish_x - x }
}

// The middle of the yard, or beside whatever is there.
fn waiting_place(plan: Street, yard: Int) -> Spot {
  middle = plan.middle_of(yard)
  in_the_way = plan.props.first_where(prop => prop.kind != :tree and (prop.x - middle).abs() < 80)
  prop = in_the_way else return Spot { x: middle }
  Spot { x: if prop.x < middle { prop.x + 84 } else { prop.x - 84 } }
}

table bearing(deed: Deed) -> (Pose, Mood) {
  :throwing(_)          => (:throwing, :glad)
  :fetching             => (:walking, :startled)
  :passing              => (:holding, :calm)
  :keeping              => (:cheering, :glad)
  :recognizing          => (:holding, :cross)
  :floating_home        => (:throwing, :cross)
  :catching or :sighing => (:holding, :cross)
}

pub fn remark(beat: Beat) -> Str? {
  :neighbor(neighbor) = beat.actor
    else return if beat.deed is :catching | :sighing { "Oh. You again." } else { none }
  (passing, keeping, recognizing) = lines(neighbor)
  match beat.deed {
    :passing | :throwing(_) => passing
    :keeping => keeping
    :recognizing | :floating_home => recognizing
    :fetching | :catching | :sighing => none
  }
}

// What each says as they throw one on, keep it, or get it a second time.
table lines(neighbor: Neighbor) -> (Str, Str, Str) {
  :mabel => ("Not today, dear.", "Lovely, for my chutney!", "We've met, dear.")
  :gus   => ("Fastball!", "That's going on the grill!", "Hey, I know this one.")
  :priya => ("Up you go.", "Fritters tonight!", "I never forget a squash.")
  :otto  => ("Begone!", "A noble vegetable!", "You dare return?")
  :june  => ("Whee!", "I'll name it Kevin!", "No backsies!")
  :hank  => ("Nope.", "Now that'll do.", "Still nope.")
  :lucia => ("Ciao, zucchina!", "Perfect for my soup!", "Basta! Go home.")
  :walt  => ("Off my lawn!", "Hmph. Thank you.", "I know whose this is.")
  :noor  => ("Heads up!", "Zucchini bread it is!", "Return to sender.")
}
