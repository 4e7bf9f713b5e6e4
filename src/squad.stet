// Draws several routes, all different.
//
// Drawing again after a repeat could take forever, since the routes that are left may be very rare.
// So those are sorted by where they turn off the routes that have been listed, and a `Turn` covers
// all that turn off at one place. A turn is drawn by its total weight, and then one of its routes
// by the usual walk. The rest of its routes go into new turns, by where they leave the new route.
// So a link that's too rare for the walk is still in a turn, and is drawn when its time comes.
//
// A node may have very many links, so a turn has a whole run of them, and is only divided when it's
// drawn. A route adds at most two turns at each node.

part of detours

// The routes that follow a listed path for its first `at` links, and then take a link whose number
// is in `low..high`.
data Turn { path: Frozen<List<Int>>, at: Size, low: Size, high: Size }

fn Routing.draw_distinct(self, start: Size, count: Int, edit rng: Rng) -> List<Route>
    fails CountError {
  proved require @serves(start)
  claim terminates
  claim never panics
  claim fails == (count < 0)
  claim if count <= 0 { identical(rng, old rng) }
  claim if succeeds { result.size <= count and all_differ(result) }
  claim if succeeds and result.first() is some(first) { @can_draw(start, first.links) }
  claim if succeeds {
    every route in result {
      @is_sound(start, route) and @suits_a_squad(start, route.links)
    }
  }

  claim if succeeds and result.size < count {
    every path: List<Int> {
      if @suits_a_squad(start, path) { is_listed(result, path) }
    }
  }

  if count < 0 { fail :negative_count }

  // The count only decides when to stop, so a higher one only adds to the list.
  var routes = List<Route>(), turns = Race<Turn>.new(@tolerance), beginning = List<Int>()
  var menus = Menus()
  while routes.size < count {
    // The list so far already keeps the promises above.
    invariant routes.size <= count and all_differ(routes)
    invariant @suits_a_squad_so_far(start, beginning)
      and @are_turns(start, turns.entries())
      and @are_menus(menus)
    invariant if routes.first() is some(first) {
      @can_draw(start, first.links)
    } else {
      beginning.is_empty()
    }

    // Each route is in just one place: the list, a turn that waits, or the turn being drawn.
    invariant every path: List<Int> {
      if @suits_a_squad(start, path) {
        times_listed(routes, path)
            + times_covered(turns.entries(), path)
            + Int(agree(path, beginning, beginning.size))
          == 1
      }
    }

    decreases count - routes.size

    route = @draw_rest(start, beginning, edit rng)
    prove times_listed(routes, route.links) == 0
    routes.push(route)
    if routes.size == count { break }

    latest = Frozen.of(routes[routes.size - 1].links)
    @enter_turns(start, latest, beginning.size, edit turns, edit menus, edit rng)

    turn = turns.next() else break
    beginning = @take_turn(start, turn, edit turns, edit menus, edit rng)
  }

  routes
}

// Enters each way to turn off the path after its first `shared` links. The turns before that were
// entered for an earlier route.
fn Routing.enter_turns(
  self,
  start: Size,
  path: Frozen<List<Int>>,
  shared: Size,
  edit turns: Race<Turn>,
  edit menus: Menus,
  edit rng: Rng,
) {
  proved require @serves(start) and @suits_a_squad(start, path) and shared <= path.size < max_count
  proved require @are_turns(start, turns.entries()) and @are_menus(menus)
  claim terminates
  claim never panics
  claim @are_turns(start, turns.entries()) and @are_menus(menus)
  claim every other: List<Int> {
    if @suits_a_squad(start, other) {
      times_covered(turns.entries(), other) + Int(other == path.value)
        == times_covered((old turns).entries(), other) + Int(agree(other, path, shared))
    }
  }

  var detour = 0
  for at, taken in path {
    invariant 0 <= detour <= at * max_cost
    invariant every other: List<Int> {
      if @suits_a_squad(start, other) {
        times_covered(turns.entries(), other) + Int(agree(other, path, max(at, shared)))
          == times_covered((old turns).entries(), other) + Int(agree(other, path, shared))
      }
    }

    if at >= shared {
      below = Turn { path, at, low: 0, high: taken }
      above = Turn { path, at, low: taken + 1, high: @links.size }
      prove every other: List<Int> {
        if @suits_a_squad(start, other) {
          Int(below.covers(other)) + Int(above.covers(other)) + Int(agree(other, path, at + 1))
            == Int(agree(other, path, at))
        }
      } by {
        @routes_part_at_a_fork(start, path, other, at)
      }

      @enter_turn(start, below, detour, edit turns, edit menus, edit rng)
      @enter_turn(start, above, detour, edit turns, edit menus, edit rng)
    }

    detour += detour_of(@links[taken], @distances)
  }

  prove every other: List<Int> {
    if @suits_a_squad(start, other) { agree(other, path, path.size) == (other == path.value) }
  } by {
    @routes_end_at_the_goal(start, path, other)
  }
}

// Enters the turn, unless it has no routes. The detour is that of the links before it.
fn Routing.enter_turn(
  self,
  start: Size,
  take turn: Turn,
  detour: Int,
  edit turns: Race<Turn>,
  edit menus: Menus,
  edit rng: Rng,
) {
  proved require @serves(start) and @is_on_a_route(start, turn)
  proved require 0 <= detour <= (max_count - 1) * max_cost
  proved require @are_turns(start, turns.entries()) and @are_menus(menus)
  claim terminates
  claim never panics
  claim @are_turns(start, turns.entries()) and @are_menus(menus)
  claim every other: List<Int> {
    if @suits_a_squad(start, other) {
      times_covered(turns.entries(), other)
        == times_covered((old turns).entries(), other) + Int((old turn).covers(other))
    }
  }

  prove every other: List<Int> {
    if @suits_a_squad(start, other) and turn.covers(other) {
      @has_open_link(@node_of(turn), turn.low, turn.high)
    }
  } by {
    @routes_part_at_a_fork(start, turn.path, other, turn.at)
  }

  weight = @weight_between(@node_of(turn), turn.low, turn.high, edit menus) else return
  turns.enter(turn, Amount { ..weight, cost: detour + weight.cost }, edit rng)
}

// Draws one of a turn's links, by halving their range, and enters the halves that lose. Returns the
// path as far as that link.
fn Routing.take_turn(
  self,
  start: Size,
  turn: Turn,
  edit turns: Race<Turn>,
  edit menus: Menus,
  edit rng: Rng,
) -> List<Int> {
  proved require @serves(start) and @can_turn(start, turn)
  proved require @are_turns(start, turns.entries()) and @are_menus(menus)
  claim terminates
  claim never panics
  claim @are_turns(start, turns.entries())
    and @are_menus(menus)
    and @suits_a_squad_so_far(start, result)
  claim every other: List<Int> {
    if @suits_a_squad(start, other) {
      times_covered(turns.entries(), other) + Int(agree(other, result, result.size))
        == times_covered((old turns).entries(), other) + Int(turn.covers(other))
    }
  }

  var detour = 0
  for at, number in turn.path[..turn.at] {
    invariant 0 <= detour <= at * max_cost

    detour += detour_of(@links[number], @distances)
  }

  var kept = turn
  while kept.high - kept.low > 1 {
    invariant kept.path == turn.path and kept.at == turn.at and @can_turn(start, kept)
    invariant every other: List<Int> {
      if @suits_a_squad(start, other) {
        times_covered(turns.entries(), other) + Int(kept.covers(other))
          == times_covered((old turns).entries(), other) + Int(turn.covers(other))
      }
    }

    decreases kept.high - kept.low

    (winner, loser) = @draw_half(kept, edit menus, edit rng)
    @enter_turn(start, loser, detour, edit turns, edit menus, edit rng)
    kept = winner
  }

  proof @open_link_goes_on(start, turn.path, turn.at, kept.low)
  turn.path[..turn.at] + [kept.low]
}

// Returns the turn's two halves, with the one that's drawn by their weights first.
fn Routing.draw_half(self, turn: Turn, edit menus: Menus, edit rng: Rng) -> (Turn, Turn) {
  proved require turn.at < turn.path.size and 0 <= turn.path[turn.at] < @links.size
  proved require turn.high - turn.low > 1 and @has_open_link(@node_of(turn), turn.low, turn.high)
  proved require @are_menus(menus)

  middle = (turn.low + turn.high) / 2
  lower = Turn { ..turn, high: middle }
  upper = Turn { ..turn, low: middle }
  below = @weight_between(@node_of(turn), turn.low, middle, edit menus) else return (upper, lower)
  above = @weight_between(@node_of(turn), middle, turn.high, edit menus) else return (lower, upper)
  chance = 1.0 / (1.0 + above.log_over(below, @tolerance).exp())
  if rng.chance(chance) { (lower, upper) } else { (upper, lower) }
}

fn Routing.node_of(self, turn: Turn) -> Int { @links[turn.path[turn.at]].from }

// Every eligible route does, however unlikely it is. With no tolerance, only the cheapest do.
spec fn Routing.suits_a_squad(self, start: Size, path: [Int]) -> Bool {
  @is_eligible(start, path) and (@tolerance > 0.0 or @distances[start] == cost_of(@links, path))
}

// The same rule, for a path that may not have reached the goal yet.
spec fn Routing.suits_a_squad_so_far(self, start: Size, path: [Int]) -> Bool {
  @is_eligible_so_far(start, path) and (@tolerance > 0.0 or @has_no_detour(path))
}
