// The streets that were laid out by hand, in the order that they teach the game.
import ./neighbors { Neighbor }
import ./street { Across, Heft, Owner, Prop, PropKind, Street, Wish }

pub const streets: List<Street> = [
  laid_out(
    "Welcome Lane",
    "The medium one won't reach Mabel, but Gus is closer. Slide the binoculars to see his throw, then press Throw.",
    owners: [:neighbor(:walt), :you, :neighbor(:gus), :neighbor(:mabel)],
    wishes: [(:mabel, :medium), (:walt, :small)],
  ),
  laid_out(
    "Hand-Me-Down Road",
    "June only wants one. Once she has it, she throws the next like anyone else.",
    owners: [:you, :neighbor(:june), :neighbor(:mabel), :neighbor(:hank)],
    wishes: [(:june, :medium), (:hank, :medium)],
  ),
  laid_out(
    "Marrow Mews",
    "The same throw carries a small one much farther than a giant.",
    owners: [:you, :neighbor(:june), :neighbor(:gus), :neighbor(:lucia)],
    wishes: [(:lucia, :small), (:gus, :giant)],
  ),
  laid_out(
    "Boomerang Crescent",
    "Walt sends things straight back, and some routes have to overshoot.",
    owners: [:you, :neighbor(:walt), :neighbor(:otto), :neighbor(:hank), :neighbor(:lucia)],
    wishes: [(:lucia, :small), (:hank, :medium)],
  ),
  laid_out(
    "Potting Shed Row",
    "Gus can hardly miss that shed, but it matters where he hits it.",
    owners: [:you, :neighbor(:gus), :neighbor(:walt), :neighbor(:otto), :neighbor(:hank)],
    wishes: [(:walt, :giant), (:hank, :giant)],
    props: [(:shed_left, 640)],
  ),
  laid_out(
    "Bounce Avenue",
    "The heavier the zucchini, the harder a trampoline throws it.",
    owners: [:neighbor(:gus), :neighbor(:walt), :neighbor(:june), :neighbor(:lucia), :you],
    wishes: [(:gus, :giant), (:walt, :small)],
    props: [(:trampoline, 600)],
  ),
  laid_out(
    "Old Oak Way",
    "A treetop stops a zucchini dead, which can be just what you need.",
    owners: [:you, :neighbor(:priya), :neighbor(:noor), :neighbor(:mabel), :neighbor(:lucia)],
    wishes: [(:lucia, :small), (:mabel, :giant), (:noor, :medium)],
    props: [(:tree, 600)],
  ),
  laid_out(
    "Spite Fence Street",
    "Otto and Mabel aren't speaking. He can still clear her fence.",
    owners: [:neighbor(:june), :you, :neighbor(:otto), :neighbor(:mabel), :neighbor(:walt)],
    wishes: [(:walt, :small), (:mabel, :medium), (:june, :giant)],
    props: [(:tall_fence, 720), (:trampoline, 1120)],
  ),
  laid_out(
    "The Long Way Round",
    "There's nothing in the way here but the neighbors.",
    owners: [
      :neighbor(:gus), :neighbor(:otto), :neighbor(:lucia), :neighbor(:noor), :neighbor(:walt),
      :you,
    ],
    wishes: [(:otto, :small), (:gus, :giant), (:noor, :medium)],
  ),
  laid_out(
    "Backhand Close",
    "Sometimes the way to the right begins on the left.",
    owners: [
      :neighbor(:gus), :you, :neighbor(:mabel), :neighbor(:priya), :neighbor(:hank),
      :neighbor(:walt),
    ],
    wishes: [(:walt, :medium), (:hank, :giant), (:priya, :small)],
    props: [(:shed_right, 700), (:trampoline, 1120)],
  ),
  laid_out(
    "Glut Gardens",
    "Work backward from each wish, one yard at a time.",
    owners: [
      :you, :neighbor(:mabel), :neighbor(:june), :neighbor(:walt), :neighbor(:priya),
      :neighbor(:lucia),
    ],
    wishes: [(:june, :small), (:lucia, :small), (:walt, :medium), (:priya, :giant)],
    props: [(:tree, 320), (:trampoline, 720), (:shed_left, 880)],
  ),
  laid_out(
    "Harvest Hill",
    "It's the last of the crop, and the whole street is watching.",
    owners: [
      :you, :neighbor(:june), :neighbor(:gus), :neighbor(:otto), :neighbor(:lucia),
      :neighbor(:hank),
    ],
    wishes: [(:gus, :small), (:lucia, :medium), (:otto, :giant), (:hank, :giant)],
    props: [(:shed_right, 500), (:trampoline, 700)],
  ),
]

// The basket has one zucchini for each wish.
fn laid_out(
  name: Str,
  advice: Str,
  owners: List<Owner> = [],
  wishes: List<(Neighbor, Heft)> = [],
  props: List<(PropKind, Across)> = [],
) -> Street {
  Street {
    name,
    advice,
    owners,
    wishes: wishes.map(((neighbor, heft)) => Wish { neighbor, heft }),
    props: props.map(((kind, x)) => Prop { kind, x }),
    crop: wishes.map(((_, heft)) => heft),
  }
}
