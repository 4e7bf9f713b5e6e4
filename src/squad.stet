// Draws several routes, all different.
//
// Drawing again after a repeat could take forever, since the routes that are left may be very rare.
// So those are sorted by where they turn off the routes that have been listed, and a `Turn` covers
// all that turn off at one place. A turn is drawn by its total weight, and then one of its routes
// by the usual walk. The rest of its routes go into new turns, by where they leave the new route.
// So a link that's too rare for the walk is still in a turn, and is drawn when its time comes.
//
// A node may have very many links, so a turn has a whole run of them, and is only divided when it's
// drawn. A route adds at most two turns at each node.

part of detours

// The routes that follow a listed path for its first `at` links, and then take a link whose number
// is in `low..high`. The detour is that of those first links. A search holds very many turns, so
// their fields are no wider than they need be.
data Turn { path: Frozen<List<Int>>, detour: Int, at: u32, low: u32, high: u32 }

// The state of one call's search for more routes. Its turns cover the routes that are left.
type Search { routing: read Routing, start: Size, turns: Race<Turn>, menus: Menus }
  claim @routing.serves(@start) and @routing.are_menus(@menus)
  claim every turn in @turns.entries() { @routing.can_turn(@start, turn) }

fn Routing.draw_distinct(self, start: Size, count: Int, edit rng: Rng) -> List<Route>
    fails CountError {
  proved require @serves(start)
  claim terminates
  claim never panics
  claim fails == (count < 0)
  claim if count <= 0 { identical(rng, old rng) }
  claim if succeeds { result.size <= count and all_differ(result) }
  claim if succeeds and result.first() is some(first) { @can_draw(start, first.links) }
  claim if succeeds {
    every route in result {
      @is_sound(start, route) and @suits_a_squad(start, route.links)
    }
  }

  claim if succeeds and result.size < count {
    every path: List<Int> {
      if @suits_a_squad(start, path) { is_listed(result, path) }
    }
  }

  if count < 0 { fail :negative_count }

  // The count only decides when to stop, so a higher one only adds to the list.
  var search = Search { routing: self, start, turns: Race<Turn>.new(@tolerance), menus: Menus() }
  var routes = List<Route>(), beginning = List<Int>()
  while routes.size < count {
    // The list so far already keeps the promises above.
    invariant routes.size <= count and all_differ(routes)
    invariant @suits_a_squad_so_far(start, beginning)
    invariant if routes.first() is some(first) {
      @can_draw(start, first.links)
    } else {
      beginning.is_empty()
    }

    // Each route is in just one place: the list, a turn that waits, or the turn being drawn.
    invariant every path: List<Int> {
      if @suits_a_squad(start, path) {
        times_listed(routes, path)
            + search.times_covered(path)
            + Int(agree(path, beginning, beginning.size))
          == 1
      }
    }

    decreases count - routes.size

    route = @draw_rest(start, beginning, edit rng)
    prove times_listed(routes, route.links) == 0
    routes.push(route)
    if routes.size == count { break }

    search.enter_turns_off(Frozen.of(routes[routes.size - 1].links), beginning.size, edit rng)
    beginning = search.draw_beginning(edit rng) else break
  }

  routes
}

// Enters each way to turn off the path after its first `shared` links. The turns before that were
// entered for an earlier route.
fn Search.enter_turns_off(edit self, path: Frozen<List<Int>>, shared: Size, edit rng: Rng) {
  proved require @routing.suits_a_squad(@start, path) and shared <= path.size < max_count
  claim terminates
  claim never panics
  claim every other: List<Int> {
    if @routing.suits_a_squad(@start, other) {
      @times_covered(other) + Int(other == path.value)
        == (old self).times_covered(other) + Int(agree(other, path, shared))
    }
  }

  var detour = 0
  for at, taken in path {
    invariant 0 <= detour <= at * max_cost
    invariant every other: List<Int> {
      if @routing.suits_a_squad(@start, other) {
        @times_covered(other) + Int(agree(other, path, max(at, shared)))
          == (old self).times_covered(other) + Int(agree(other, path, shared))
      }
    }

    if at >= shared {
      whole = Turn { path, detour, at: u32(at), low: 0, high: u32(@routing.links.size) }
      below = Turn { ..whole, high: u32(taken) }
      above = Turn { ..whole, low: u32(taken + 1) }
      prove every other: List<Int> {
        if @routing.suits_a_squad(@start, other) {
          Int(below.covers(other)) + Int(above.covers(other)) + Int(agree(other, path, at + 1))
            == Int(agree(other, path, at))
        }
      } by {
        @routing.routes_part_at_a_fork(@start, path, other, at)
      }

      @enter(below, edit rng)
      @enter(above, edit rng)
    }

    detour += detour_of(@routing.links[taken], @routing.distances)
  }

  prove every other: List<Int> {
    if @routing.suits_a_squad(@start, other) {
      agree(other, path, path.size) == (other == path.value)
    }
  } by {
    @routing.routes_end_at_the_goal(@start, path, other)
  }
}

// Enters the turn, unless it has no routes. This runs twice for each link of a route.
inline fn Search.enter(edit self, take turn: Turn, edit rng: Rng) {
  proved require @routing.is_on_a_route(@start, turn)
  claim terminates
  claim never panics
  claim every other: List<Int> {
    if @routing.suits_a_squad(@start, other) {
      @times_covered(other) == (old self).times_covered(other) + Int((old turn).covers(other))
    }
  }

  node = @routing.node_of(turn)
  prove every other: List<Int> {
    if @routing.suits_a_squad(@start, other) and turn.covers(other) {
      @routing.has_open_link(node, turn.low, turn.high)
    }
  } by {
    @routing.routes_part_at_a_fork(@start, turn.path, other, turn.at)
  }

  onward = @routing.weight_between(node, turn.low, turn.high, edit @menus) else return
  weight = Amount { ..onward, cost: turn.detour + onward.cost }
  @turns.enter(turn, weight, edit rng)
}

// Draws a turn, and then one of its links, by halving their range and entering the halves that
// lose. Returns the path as far as that link, or none if no route is left.
fn Search.draw_beginning(edit self, edit rng: Rng) -> List<Int>? {
  claim terminates
  claim never panics
  claim if result is some(path) { @routing.suits_a_squad_so_far(@start, path) }
  claim every other: List<Int> {
    if @routing.suits_a_squad(@start, other) {
      (old self).times_covered(other)
        == if result is some(path) {
          @times_covered(other) + Int(agree(other, path, path.size))
        } else {
          0
        }
    }
  }

  var turn = try @turns.next()
  while turn.high - turn.low > 1 {
    invariant @routing.can_turn(@start, turn)
    invariant every other: List<Int> {
      if @routing.suits_a_squad(@start, other) {
        @times_covered(other) + Int(turn.covers(other)) == (old self).times_covered(other)
      }
    }

    decreases turn.high - turn.low

    (winner, loser) = @routing.draw_half(turn, edit @menus, edit rng)
    @enter(loser, edit rng)
    turn = winner
  }

  proof @routing.open_link_goes_on(@start, turn.path, turn.at, turn.low)
  turn.path[..turn.at] + [turn.low]
}

// Returns the turn's two halves, with the one that's drawn by their weights first.
fn Routing.draw_half(self, turn: Turn, edit menus: Menus, edit rng: Rng) -> (Turn, Turn) {
  proved require turn.at < turn.path.size and 0 <= turn.path[turn.at] < @links.size
  proved require turn.high - turn.low > 1 and @has_open_link(@node_of(turn), turn.low, turn.high)
  proved require @are_menus(menus)

  middle = turn.low + (turn.high - turn.low) / 2
  lower = Turn { ..turn, high: middle }
  upper = Turn { ..turn, low: middle }
  below = @weight_between(@node_of(turn), turn.low, middle, edit menus) else return (upper, lower)
  above = @weight_between(@node_of(turn), middle, turn.high, edit menus) else return (lower, upper)
  chance = 1.0 / (1.0 + above.log_over(below, @tolerance).exp())
  if rng.chance(chance) { (lower, upper) } else { (upper, lower) }
}

fn Routing.node_of(self, turn: Turn) -> Int { @links[turn.path[turn.at]].from }

// Every eligible route does, however unlikely it is. With no tolerance, only the cheapest do.
spec fn Routing.suits_a_squad(self, start: Size, path: [Int]) -> Bool {
  @is_eligible(start, path) and (@tolerance > 0.0 or @distances[start] == cost_of(@links, path))
}

// The same rule, for a path that may not have reached the goal yet.
spec fn Routing.suits_a_squad_so_far(self, start: Size, path: [Int]) -> Bool {
  @is_eligible_so_far(start, path) and (@tolerance > 0.0 or @has_no_detour(path))
}

pub spec fn all_differ(routes: [Route]) -> Bool {
  every later in 0..routes.size {
    every earlier in 0..later { routes[earlier].links != routes[later].links }
  }
}

pub spec fn is_listed(routes: [Route], path: [Int]) -> Bool {
  any route in routes { route.links == path }
}
