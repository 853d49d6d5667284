// The mud on one spot of a wall. Both figures are drawn from this record, and it can be changed
// only by spreading a coat or by washing some away. All depths are whole millimeters.

// A coat lies between `base` and `top`, which are measured outward from the brick. `spread` is how
// thick it was when the mason left it.
pub data Coat { year: Int, spread: Int, base: Int, top: Int }

pub fn Coat.left(self) -> Int { @top - @base }
pub fn Coat.washed(self) -> Int { @spread - @left() }

// Where a run of years would lie, had the rains not taken all of their coats.
pub data Seam { depth: Int, first_year: Int, last_year: Int }

pub fn Seam.holds(self, year: Int) -> Bool { @first_year <= year <= @last_year }

pub type Plaster {
  pub readonly coats: List<Coat> = [],  // These are the survivors, from the brick outward.
  pub readonly years: Size = 0,         // One coat has been spread in each year up to this one.
  pub readonly total_spread: Int = 0,
  pub readonly total_washed: Int = 0,
}
  // Every millimeter that was spread is either still on the wall or was washed away.
  claim surface_of(@coats) == @total_spread - @total_washed
  // The coats lie on the brick and on each other with no gaps, in the order of their years.
  claim if @coats.size > 0 { @coats[0].base == 0 }
  claim every i in 1..@coats.size {
    @coats[i].base == @coats[i - 1].top and @coats[i].year > @coats[i - 1].year
  }
  // No coat is empty, thicker than it was spread, or from a year that hasn't come.
  claim every coat in @coats {
    0 <= coat.base < coat.top <= coat.base + coat.spread and 1 <= coat.year <= @years
  }

fn surface_of(coats: [Coat]) -> Int {
  if coats.is_empty() { 0 } else { coats[coats.size - 1].top }
}

pub fn Plaster.new() -> Plaster { Plaster {} }

pub fn Plaster.depth(self) -> Int { surface_of(@coats) }

pub fn Plaster.coat_of(self, year: Int) -> Coat? {
  claim if result is some(found) { @coats.has(found) and found.year == year }
  claim if result is none {
    every coat in @coats { coat.year != year }
  }

  @coats.first_where(coat => coat.year == year)
}

pub fn Plaster.seams(self) -> List<Seam> {
  // The seams hold just the years that have come and have no coat.
  claim every year: Int {
    result.any(seam => seam.holds(year))
      == (1 <= year <= @years and not @coats.any(coat => coat.year == year))
  }

  prove every later in 0..@coats.size {
    every earlier in 0..later { @coats[earlier].year < @coats[later].year }
  }

  var seams = List<Seam>(), first_year = 1
  for at, coat in @coats {
    invariant first_year == (if at == 0 { 1 } else { @coats[at - 1].year + 1 })
    invariant every year: Int {
      seams.any(seam => seam.holds(year))
        == (1 <= year < first_year and not @coats.any(it => it.year == year))
    }

    if coat.year > first_year {
      seams.push(Seam { depth: coat.base, first_year, last_year: coat.year - 1 })
    }

    first_year = coat.year + 1
  }

  if @years >= first_year {
    seams.push(Seam { depth: @depth(), first_year, last_year: @years })
  }

  seams
}

// Lays the next year's coat over the others.
pub fn Plaster.spread(edit self, amount: Int) {
  require amount > 0
  claim @years == old @years + 1
  claim @total_spread == old @total_spread + amount and @total_washed == old @total_washed
  claim @coats
    == old @coats + [Coat { year: @years, spread: amount, base: old @depth(), top: @depth() }]

  base = @depth()
  @years += 1
  @coats.push(Coat { year: @years, spread: amount, base, top: base + amount })
  @total_spread += amount
}

// Takes mud from the outside inward, and stops at the brick.
pub fn Plaster.wash(edit self, amount: Int) {
  require amount >= 0
  claim @depth() == max(old @depth() - amount, 0)
  claim @years == old @years and @total_spread == old @total_spread

  // Whatever lies under the new surface is just as it was.
  claim @coats.size <= old @coats.size
  claim every i in 0..@coats.size {
    @coats[i] == Coat { ..(old @coats)[i], top: min((old @coats)[i].top, @depth()) }
  }

  depth = @depth()
  level = max(depth - amount, 0)
  while @coats.last() is some(outer) and outer.base >= level { _ = @coats.pop() }
  if not @coats.is_empty() { @coats[@coats.size - 1].top = level }
  @total_washed += depth - level
}

pub proof fn the_coats_add_up_to_the_depth(plaster: Plaster) {
  claim plaster.depth() == plaster.coats.sum(coat => coat.top - coat.base)
}
