// Finds out whether a made street can be won, by playing it. Until something comes home, no
// delivery closes a route, so any that's found can be made, and the order needs no search.
import unicode
import ./design { Design, Layout, is_within_limits, street_of }
import ./game { Game }
import ./neighbors { Aim, least_strength, your_best_strength }
import ./routes { angles }
import ./street { Heft, Street, Wish }

part proofs/trial

// A step is short enough to fit between two frames.
const angles_a_step = 4

// A game of this layout, in which every throw was one that you're able to make, and was kept.
spec fn is_fair_play(game: Game, layout: Layout) -> Bool {
  game.street == street_of(layout) and every turn in game.turns {
    turn.trip.legs.size > 0
      and turn.trip.legs[0].aim.strength <= your_best_strength
      and turn.trip.ending is :kept(_)
  }
}

// A street that keeps the limits, with a game that won it. Only a Trial can make one, and a made
// street isn't saved or played without one.
pub type Playable { pub readonly design: Design, win: Game }
  claim @design.fault() is none and unicode.trim(@design.name) == @design.name
  claim is_fair_play(@win, @design.layout) and @win.standing() == :won

pub fn Playable.street(self) -> Street {
  claim result == street_of(@design.layout)

  @win.street
}

// `tried` is how many of the angles have been tried in vain since the last delivery.
pub type Trial { pub readonly layout: Layout, game: Game, tried: Int = 0 }
  claim is_within_limits(@layout) and is_fair_play(@game, @layout)
  claim 0 <= @tried <= angles.size
  claim every i in 0..@tried {
    every heft: Heft { delivers_nothing(@game, heft, angles[i]) }
  }

pub fn Trial.new(take layout: Layout) -> Trial {
  require design.fault_of(layout) is none
  claim result.layout == layout

  Trial { game: Game(street_of(layout)), layout }
}

pub fn Trial.is_won(self) -> Bool { @game.standing() == :won }
pub fn Trial.is_over(self) -> Bool { @is_won() or @tried == angles.size }

pub fn Trial.step(edit self) {
  claim @layout == old @layout

  for _ in 0..angles_a_step {
    if @is_over() { return }
    if find_delivery(@game, angles[@tried]) is some((number, aim)) {
      // Whoever keeps it will throw the next one on, so every angle may now lead somewhere new.
      _ = @game.throw(number, aim)
      @tried = 0
    } else {
      @tried += 1
    }
  }
}

// Once the trial is over, these are the wishes that no order of throws can fill.
pub fn Trial.unfilled(self) -> List<Wish> {
  claim every wish: Wish {
    result.has(wish) == @game.is_waiting(wish.neighbor, wish.heft)
  }

  @game.street.wishes.filter(wish => not @game.has_kept_one(wish.neighbor))
}

// The street under this name, if it has been won and the name keeps the limits.
pub fn Trial.playable(self, name: Str) -> Playable? {
  spec named = Design { name: unicode.trim(name), layout: @layout }
  claim (result is not none) == (@is_won() and named.fault() is none)
  claim if result is some(playable) { playable.design == named }

  made = Design { name: unicode.trim(name), layout: @layout }
  if @is_won() and made.fault() is none { Playable { design: made, win: @game } } else { none }
}

// Nothing has come home, so one zucchini of a size is as good as another.
fn first_in_basket(game: Game, heft: Heft) -> Int? {
  game.crop.find_where(zucchini => zucchini.heft == heft and zucchini.keeper is none)
}

spec fn delivers_nothing(game: Game, heft: Heft, angle: Int) -> Bool {
  game.wanting(heft).is_empty()
    or first_in_basket(game, heft) is some(number) and every aim: Aim {
      if aim.angle == angle and aim.strength <= your_best_strength { comes_home(game, number, aim) }
    }
}

spec fn comes_home(game: Game, number: Int, aim: Aim) -> Bool {
  0 <= number < game.crop.size
    and game.foresee(number, aim) returns _
    and game.foresee(number, aim).ending is not :kept(_)
}

// A zucchini and an aim at this angle, with which somebody would keep it.
fn find_delivery(game: Game, angle: Int) -> (Int, Aim)? {
  claim if result is some((number, aim)) {
    game.basket().has(number)
      and aim.strength <= your_best_strength
      and game.foresee(number, aim).ending is :kept(_)
  } else {
    every heft: Heft { delivers_nothing(game, heft, angle) }
  }

  for done, heft in Heft.all {
    invariant every earlier in Heft.all[..done] { delivers_nothing(game, earlier, angle) }

    if game.wanting(heft).is_empty() { continue }
    number = first_in_basket(game, heft) else panic("the basket has one for each wish")
    for strength in least_strength..=your_best_strength {
      invariant every weaker: Aim {
        if weaker.angle == angle and weaker.strength < strength { comes_home(game, number, weaker) }
      }

      aim = Aim { angle, strength }
      if game.foresee(number, aim).keeper() is not none { return (number, aim) }
    }
  }

  none
}
