// Where the houses and ladders stand, and what each step among them costs. A Layout may be any
// arrangement at all, so that a move can be tried on one before it's allowed.
import ./grid { Plot, plot_count, share_a_side }

pub const max_players = 5
pub const max_floors = 3

pub const roof_effort = 1
pub const mud_effort = 3
pub const ladder_effort = 1

// A player's place at the table.
pub type Seat = Int where 0 <= it < max_players
pub type Floors = Int where 1 <= it <= max_floors

// Each floor is one room, with one household in it. They all come and go by the roof.
pub data House { owner: Seat, floors: Floors }

// A ladder stands on the side that two plots share. Anyone may climb it, either way.
pub data Ladder { owner: Seat, ends: (Plot, Plot) }

pub fn Ladder.touches(self, plot: Plot) -> Bool { @ends.0 == plot or @ends.1 == plot }

pub fn Ladder.joins(self, a: Plot, b: Plot) -> Bool { @ends == (a, b) or @ends == (b, a) }

pub data Layout { houses: [House?; plot_count] = [none; plot_count], ladders: List<Ladder> = [] }

// ## The rules of walking, for claims. They share no helper or constant with the code below.

pub spec fn Layout.floors_at(self, plot: Plot) -> Int {
  if @houses[plot] is some(house) { house.floors } else { 0 }
}

// How many floors a step goes up or down.
pub spec fn Layout.climb(self, from: Plot, to: Plot) -> Int {
  (@floors_at(to) - @floors_at(from)).abs()
}

pub spec fn Layout.is_laddered(self, a: Plot, b: Plot) -> Bool {
  any ladder in @ladders { ladder.ends == (a, b) or ladder.ends == (b, a) }
}

// People step straight across to a plot at the same level. A ladder takes them one floor up or
// down.
pub spec fn Layout.can_step(self, from: Plot, to: Plot) -> Bool {
  share_a_side(from, to)
    and (@climb(from, to) == 0 or (@climb(from, to) == 1 and @is_laddered(from, to)))
}

// A step takes an effort of 1 onto a roof and 3 onto the ground, and a ladder adds 1.
pub spec fn Layout.effort_by_rules(self, from: Plot, to: Plot) -> Int {
  (if @floors_at(to) > 0 { 1 } else { 3 }) + min(@climb(from, to), 1)
}

pub spec fn Layout.is_rival_roof(self, plot: Plot, walker: Seat) -> Bool {
  @houses[plot] is some(house) and house.owner != walker
}

// ## Walking

// The height at which a plot is walked on. The well and the fields are at 0, like all open ground.
pub fn Layout.level(self, plot: Plot) -> Int { @houses[plot]?.floors else 0 }

pub fn Layout.has_ladder(self, a: Plot, b: Plot) -> Bool {
  @ladders.any(ladder => ladder.joins(a, b))
}

pub fn Layout.are_one_floor_apart(self, a: Plot, b: Plot) -> Bool {
  (@level(a) - @level(b)).abs() == 1
}

// Returns the plots that are one step away, in reading order.
pub fn Layout.steps_from(self, from: Plot) -> List<Plot> {
  claim every to: Plot { result.has(to) == @can_step(from, to) }
  claim every j in 0..result.size {
    every i in 0..j { result[i] < result[j] }
  }

  grid.neighbors(from).filter(
    to => @level(from) == @level(to) or (@are_one_floor_apart(from, to) and @has_ladder(from, to))
  )
}

pub fn Layout.step_effort(self, from: Plot, to: Plot) -> Int {
  claim result == @effort_by_rules(from, to)

  footing = if @houses[to] is none { mud_effort } else { roof_effort }
  footing + if @level(from) == @level(to) { 0 } else { ladder_effort }
}

// Returns the player who is owed a favor when one of `walker`'s households steps on this plot.
pub fn Layout.rival_at(self, plot: Plot, walker: Seat) -> Seat? {
  house = try @houses[plot]
  if house.owner == walker { none } else { house.owner }
}

// A step costs its effort, and one more if it takes a favor.
pub fn Layout.step_cost(self, walker: Seat, from: Plot, to: Plot) -> Int {
  claim result == @effort_by_rules(from, to) + if @is_rival_roof(to, walker) { 1 } else { 0 }
  claim 1 <= result <= mud_effort + ladder_effort

  @step_effort(from, to) + if @rival_at(to, walker) is none { 0 } else { 1 }
}
