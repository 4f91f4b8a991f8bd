// Compares the page with a plain record of the throws that stand, whatever keys are pressed and
// whenever it's reloaded.
import test_tabs { BrowserTab, css }
import ./game { Game }
import ./neighbors { Aim }
import ./playing { aim_of, basket, news, open_muted, picked_up, set_aim, stars_shown }
import ./routes { Reach }
import ./street { Street }
import ./town

// Random aims would seldom win, so `throw_well` aims for a delivery if there is one.
type Step = throw_well | throw_weakly | throw_far | skip | next | hint | undo | start_over | reload

data Model {
  plan: Street,
  throws: List<(Int, Aim)> = [],
  in_hand: Int = 0,
  is_in_the_air: Bool = false,
  was_hinted: Bool = false,
  was_undone: Bool = false,
  is_just_picked_up: Bool = false,
  best_stars: Int = 0,
}

// Plays the street from the start, so it needs no history.
fn Model.game(self, is_as_shown: Bool = false) -> Game {
  var game = Game(@plan)
  count = if is_as_shown and @is_in_the_air { @throws.size - 1 } else { @throws.size }
  for (number, aim) in @throws[..count] { expect game.throw(number, aim) }
  game
}

fn Model.can_throw(self) -> Bool { not @is_in_the_air and @game().standing() == :playing }

fn Model.can_undo(self) -> Bool {
  is_last_in_the_air = @is_in_the_air and @game(is_as_shown: true).basket().size == 1
  not @throws.is_empty() and not is_last_in_the_air and @game().standing() != :won
}

// Two angles mostly find a route, and that's much quicker than trying them all.
fn Model.has_route(self) -> Bool {
  Reach.of(@plan, [30, -30]).can_win(@game()) or Reach.of(@plan, routes.angles).can_win(@game())
}

fn Model.stars(self) -> Int {
  if @game().standing() != :won { return 0 }
  [true, @throws.size == @plan.crop.size, not @was_hinted and not @was_undone].count(
    is_earned => is_earned
  )
}

fn Model.throw(edit self, tab: BrowserTab, aim: Aim) {
  set_aim(tab, aim.angle, aim.strength)
  if @is_in_the_air { @skip(tab) }
  tab.press("t")
  if not @can_throw() { return }
  @throws.push((@in_hand, aim))
  (@is_in_the_air, @is_just_picked_up) = (true, false)
  @best_stars = max(@best_stars, @stars())
}

fn Model.skip(edit self, tab: BrowserTab) {
  if not @is_in_the_air { return }
  tab.click("Skip")
  @end_trip()
}

fn Model.end_trip(edit self) {
  @is_in_the_air = false
  left = @game().basket()
  if not left.has(@in_hand) { @in_hand = left.first() else 0 }
}

fn Model.perform(edit self, tab: BrowserTab, step: Step) {
  match step {
    :throw_well => {
      @skip(tab)
      good = Reach.of(@plan, [30, -30]).deliveries(@game(), @in_hand)
      @throw(tab, good.first().map(found => found.legs[0].aim) else Aim { angle: 30, strength: 44 })
    }
    :throw_weakly => @throw(tab, Aim { angle: 0, strength: 30 })
    :throw_far => @throw(tab, Aim { angle: 35, strength: 60 })
    :skip => @skip(tab)
    :next => {
      tab.press("n")
      left = @game().basket()
      if @can_throw() {
        @in_hand = left.first_where(number => number > @in_hand) else left[0]
      }
    }
    :hint => {
      tab.press("h")
      if @can_throw() and @has_route() { (@was_hinted, @is_just_picked_up) = (true, false) }
    }
    :undo => {
      tab.press("u")
      if not @can_undo() { return }
      (number, aim) = @throws.pop() else panic("there's a throw to undo")
      (@in_hand, @is_in_the_air, @was_undone) = (number, false, true)
      @is_just_picked_up = false
      expect aim_of(tab) == "{aim.angle} {aim.strength}"
    }
    :start_over => {
      (has_won, aim_before) = (@game().standing() == :won, aim_of(tab))
      tab.press("r")
      self = Model { plan: @plan, was_hinted: @was_hinted and not has_won, best_stars: @best_stars }

      // Both of the streets that are tried open with this aim.
      expect aim_of(tab) == if has_won { "30 44" } else { aim_before }
    }
    :reload => {
      tab.reload()
      if @throws.last() is some((number, aim)) and @game().standing() != :won {
        expect aim_of(tab) == "{aim.angle} {aim.strength}"
        (@in_hand, @is_just_picked_up) = (number, true)
        @end_trip()
      } else {
        expect aim_of(tab) == "30 44"
        self = Model { plan: @plan, best_stars: @best_stars }
      }
    }
  }
}

fn Model.expect_shown(self, tab: BrowserTab, street_number: Int) {
  game = @game(is_as_shown: true)
  left = game.basket().filter(number => not (@is_in_the_air and number == @in_hand))
  expect basket(tab) == left.map(number => "{@plan.crop[number].name}")
  expect tab.count(css(".street .zucchini")) == @plan.crop.size
  expect tab.is_visible("Came home: {game.homecomings()} of 3")
  expect news(tab).starts_with(picked_up) == @is_just_picked_up
  expect tab.is_disabled("Throw") == not @can_throw()
  expect tab.is_disabled("Undo") == not @can_undo()
  expect stars_shown(tab).size == if @is_in_the_air { 0 } else { @stars() }
  expect tab.stored(:local, "progress")
    == if @best_stars > 0 { "\{\"best\":\{\"{street_number}\":{@best_stars}}}" } else { none }

  if not @can_throw() { return }
  expect tab.name_of(css(".basket [aria-pressed=true]"))
    == "Zucchini {@in_hand + 1}, {@plan.crop[@in_hand].name}"
  expect tab.count(css(".street .watchful")) == game.crop[@in_hand].known_to.size
}

// Street 2 has twins, and street 7 has three sizes.
test "the page follows a plain record of the throws" (has_twins: Bool, steps: [Step; 12])
    with test_tabs {
  set_time_limit(300s)
  street_number = if has_twins { 2 } else { 7 }
  tab = open_muted("/?street={street_number}")
  var model = Model { plan: town.street_at(street_number) }

  // The last steps finish the street if they can, so that the stars are often compared.
  for step in steps.list() + [:throw_well, :throw_well, :throw_well, :skip] {
    model.perform(tab, step)
    model.expect_shown(tab, street_number)
  }
}
