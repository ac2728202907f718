// What follows from the definition of a forecast, and why the table of counts meets it.
part of odds

// Having more to do never improves the chance.
pub proof fn more_work_is_never_likelier(pool: [Sprint], less: Int, more: Int, ahead: Int) {
  require less <= more
  claim futures_reaching(pool, more, ahead) <= futures_reaching(pool, less, ahead)
  decreases ahead

  chance_is_a_share(pool, more, ahead)
  if less > 0 and ahead > 0 {
    prove every drawn in pool {
      futures_after(pool, drawn, more, ahead) <= futures_after(pool, drawn, less, ahead)
    } by {
      more_work_is_never_likelier(pool, left_after(drawn, less), left_after(drawn, more), ahead - 1)
    }
  }
}

// Having one more sprint never worsens the chance. It makes `pool.size` times as many futures.
pub proof fn more_time_is_never_worse(pool: [Sprint], left: Int, ahead: Int) {
  require ahead >= 0
  claim pool.size * futures_reaching(pool, left, ahead) <= futures_reaching(pool, left, ahead + 1)
  decreases ahead

  if left > 0 and ahead > 0 {
    prove every drawn in pool {
      pool.size * futures_after(pool, drawn, left, ahead)
        <= futures_after(pool, drawn, left, ahead + 1)
    } by {
      more_time_is_never_worse(pool, left_after(drawn, left), ahead - 1)
    }

    sum_le(
      pool,
      drawn => pool.size * futures_reaching(pool, left_after(drawn, left), ahead - 1),
      drawn => futures_reaching(pool, left_after(drawn, left), ahead),
    )
  }
}

// The same goes for any number of sprints more.
pub proof fn later_is_never_worse(pool: [Sprint], left: Int, sooner: Int, later: Int) {
  require 0 <= sooner <= later
  claim futures_reaching(pool, left, sooner) * power(pool.size, later)
    <= futures_reaching(pool, left, later) * power(pool.size, sooner)
  decreases later

  if sooner < later {
    later_is_never_worse(pool, left, sooner, later - 1)
    more_time_is_never_worse(pool, left, later - 1)
    chance_is_a_share(pool, left, sooner)
  }
}

pub proof fn chance_is_a_share(pool: [Sprint], left: Int, ahead: Int) {
  claim 0 <= futures_reaching(pool, left, ahead) <= power(pool.size, ahead)
  decreases ahead

  if left > 0 and ahead > 0 {
    prove every drawn in pool {
      0 <= futures_after(pool, drawn, left, ahead) <= power(pool.size, ahead - 1)
    } by {
      chance_is_a_share(pool, left_after(drawn, left), ahead - 1)
    }
  }
}

// Those of the futures that start with `drawn`.
spec fn futures_after(pool: [Sprint], drawn: Sprint, left: Int, ahead: Int) -> Int {
  futures_reaching(pool, left_after(drawn, left), ahead - 1)
}

spec fn count_for(counts: Counts, left: Int) -> Int {
  if left <= 0 { return counts.possible.value() }
  count_in(counts.runs, left)
}

spec fn count_in(runs: [Run], left: Int) -> Int {
  index = runs.find_where(run => left <= run.largest) else return 0
  runs[index].favorable.value()
}

spec fn is_covered(runs: [Run], left: Int) -> Bool {
  any run in runs { left <= run.largest }
}

// True if no run before `index` holds `left`.
spec fn is_cursor(runs: [Run], left: Int, index: Int) -> Bool {
  0 <= index <= runs.size and every i in 0..index { runs[i].largest < left }
}

spec fn are_cursors(counts: Counts, draws: [Draw], left: Int, cursors: [Int]) -> Bool {
  cursors.size == draws.size
    and every i, drawn in draws { is_cursor(counts.runs, left - drawn.gain, cursors[i]) }
}

spec fn count_after_sprint(counts: Counts, pool: [Sprint], left: Int) -> Int {
  pool.sum(drawn => count_for(counts, left_after(drawn, left)))
}

spec fn count_after_draw(counts: Counts, draws: [Draw], left: Int) -> Int {
  draws.sum(drawn => drawn.sprints * count_for(counts, left - drawn.gain))
}

// True if counting by these draws always gives what counting sprint by sprint would.
spec fn stands_for(draws: [Draw], pool: [Sprint]) -> Bool {
  every counts: Counts {
    every left: Int {
      count_after_draw(counts, draws, left) == count_after_sprint(counts, pool, left)
    }
  }
}

proof fn grouping_keeps_count(
  counts: Counts,
  pool: [Sprint],
  by_gain: Map<Int, List<Sprint>>,
  left: Int,
) {
  require every sprint in pool { by_gain.has(sprint.gain()) }
  require every gain, group in by_gain {
    identical(group, pool.filter(sprint => sprint.gain() == gain))
  }

  claim by_gain.entry_list().sum(entry => entry.value.size * count_for(counts, left - entry.key))
    == count_after_sprint(counts, pool, left)

  sum_by_groups(
    pool,
    sprint => sprint.gain(),
    by_gain,
    drawn => count_for(counts, left_after(drawn, left)),
  )
  prove every entry in by_gain.entry_list() {
    count_after_sprint(counts, entry.value, left)
      == entry.value.size * count_for(counts, left - entry.key)
  } by {
    each_count = count_for(counts, left - entry.key)
    sum_bounds(
      entry.value,
      drawn => count_for(counts, left_after(drawn, left)),
      each_count,
      each_count,
    )
  }
}

spec fn follows(
  shorter: Counts,
  longer: Counts,
  draws: [Draw],
  sprints: Int,
  largest: Int,
) -> Bool {
  longer.possible.value() == shorter.possible.value() * sprints and every left in 1..largest + 1 {
    count_in(longer.runs, left) == count_after_draw(shorter, draws, left)
  }
}

// True if these are the counts for `ahead` sprints, for every backlog up to `largest`.
spec fn is_right(counts: Counts, pool: [Sprint], ahead: Int, largest: Int) -> Bool {
  counts.possible.value() == power(pool.size, ahead) and every left in 1..largest + 1 {
    count_for(counts, left) == futures_reaching(pool, left, ahead)
  }
}

// Cutting the table short loses nothing.
proof fn step_is_right(
  shorter: Counts,
  longer: Counts,
  pool: [Sprint],
  draws: [Draw],
  ahead: Int,
  largest: Int,
  worst_loss: Int,
) {
  require ahead >= 1
  require every drawn in pool { -worst_loss <= drawn.finished - drawn.added }
  require is_right(shorter, pool, ahead - 1, largest + worst_loss)
  require stands_for(draws, pool), follows(shorter, longer, draws, pool.size, largest)
  claim is_right(longer, pool, ahead, largest)

  prove every left in 1..largest + 1 {
    count_for(longer, left) == futures_reaching(pool, left, ahead)
  } by {
    sum_same(
      pool,
      drawn => count_for(shorter, left_after(drawn, left)),
      drawn => futures_reaching(pool, left_after(drawn, left), ahead - 1),
    )
  }
}
