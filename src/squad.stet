// Draws several routes, all different.
//
// Drawing again after a repeat could take forever, since the routes that are left may be very rare.
// So those are kept in groups, by where they turn off the routes that have been listed. A group is
// drawn by its total weight, and then a route within it by the usual walk. The rest of that group
// is divided in the same way, by where it turns off the new route.
//
// A link that's too rare for that walk still gets a group, which is drawn when its time comes.

part of detours

// The routes that follow a listed path for its first `at` links, and then take another link.
data Turn { path: Frozen<List<Int>>, at: Size, link: Size }

fn Routing.draw_distinct(self, start: Size, count: Int, edit rng: Rng) -> List<Route>
    fails CountError {
  proved require @serves(start)
  claim terminates
  claim never panics
  claim fails == (count < 0)
  claim if count <= 0 { identical(rng, old rng) }
  claim if succeeds { result.size <= count and all_differ(result) }
  claim if succeeds and result.first() is some(first) { @can_draw(start, first.links) }
  claim if succeeds {
    every route in result { @is_drawn(start, route) }
  }

  claim if succeeds and result.size < count {
    every path: List<Int> {
      if @suits_a_squad(start, path) { is_listed(result, path) }
    }
  }

  if count < 0 { fail :negative_count }

  // The count only decides when to stop, so a higher one only adds to the list.
  var routes = List<Route>(), turns = Race<Turn>.new(@tolerance), beginning = List<Int>()
  while routes.size < count {
    invariant routes.size <= count and all_differ(routes)
    invariant if count == 0 { identical(rng, old rng) }
    invariant @can_begin(start, beginning)
    invariant if routes.first() is some(first) {
      @can_draw(start, first.links)
    } else {
      beginning.is_empty()
    }

    // Each route is in just one place: the list, a group that waits, or the group being drawn.
    invariant every path: List<Int> {
      if @can_list(start, path) {
        times_listed(routes, path)
            + times_grouped(turns.entries(), path)
            + Int(agree(path, beginning, beginning.size))
          == 1
      }
    }

    decreases count - routes.size

    route = @draw_rest(start, beginning, edit rng)
    prove times_listed(routes, route.links) == 0
    routes.push(route)
    if routes.size == count { break }

    latest = Frozen.of(routes[routes.size - 1].links)
    @enter_turns(start, latest, beginning.size, edit turns, edit rng)

    turn = turns.next() else break
    beginning = turn.path[..turn.at] + [turn.link]
  }

  prove every path: List<Int> {
    if @suits_a_squad(start, path) { @can_list(start, path) }
  } by {
    @suitable_route_can_be_listed(start, path)
  }

  routes
}

// Enters each way to turn off the path after its first `shared` links. The turns before that were
// entered for an earlier route.
fn Routing.enter_turns(
  self,
  start: Size,
  path: Frozen<List<Int>>,
  shared: Size,
  edit turns: Race<Turn>,
  edit rng: Rng,
) {
  proved require @serves(start) and @can_list(start, path) and shared <= path.size < max_count
  proved require every turn in turns.entries() { @can_turn(start, turn) }
  claim terminates
  claim never panics
  claim every turn in turns.entries() { @can_turn(start, turn) }
  claim every other: List<Int> {
    if @can_list(start, other) {
      times_grouped(turns.entries(), other) + Int(other == path.value)
        == times_grouped((old turns).entries(), other) + Int(agree(other, path, shared))
    }
  }

  var detour = 0
  for at, taken in path {
    invariant 0 <= detour <= at * max_cost
    invariant every other: List<Int> {
      if @can_list(start, other) {
        times_grouped(turns.entries(), other) + Int(agree(other, path, max(at, shared)))
          == times_grouped((old turns).entries(), other) + Int(agree(other, path, shared))
      }
    }

    if at >= shared {
      @enter_turns_at(start, path, at, detour, edit turns, edit rng)
    }

    detour += detour_of(@links[taken], @distances)
  }

  prove every other: List<Int> {
    if @can_list(start, other) { agree(other, path, path.size) == (other == path.value) }
  } by {
    @routes_end_at_the_goal(start, path, other)
  }
}

// Enters the other links out of one node of the path. The detour is that of the links up to there.
fn Routing.enter_turns_at(
  self,
  start: Size,
  path: Frozen<List<Int>>,
  at: Size,
  detour: Int,
  edit turns: Race<Turn>,
  edit rng: Rng,
) {
  proved require @serves(start) and @can_list(start, path) and at < path.size
  proved require 0 <= detour <= (max_count - 1) * max_cost
  proved require every turn in turns.entries() { @can_turn(start, turn) }
  claim terminates
  claim never panics
  claim every turn in turns.entries() { @can_turn(start, turn) }
  claim every other: List<Int> {
    if @can_list(start, other) {
      times_grouped(turns.entries(), other) + Int(agree(other, path, at + 1))
        == times_grouped((old turns).entries(), other) + Int(agree(other, path, at))
    }
  }

  fork = @forks[@links[path[at]].from]
  for i, branch in fork.branches {
    invariant every turn in turns.entries() { @can_turn(start, turn) }
    invariant every other: List<Int> {
      times_grouped(turns.entries(), other)
        == times_grouped((old turns).entries(), other) + Int(
          agree(other, path, at)
            and at < other.size
            and other[at] != path[at]
            and any done in 0..i {
              fork.branches[done].link == other[at] and @is_open(@links[other[at]])
            }
        )
    }

    link = @links[branch.link]
    extra = detour_of(link, @distances)
    if branch.link == path[at] or (extra > 0 and @tolerance == 0.0) { continue }

    turn = Turn { path, at, link: branch.link }
    proof @open_link_is_a_turn(start, turn)
    onward = @forks[link.to].log_weight_in(0.0)
    turns.enter(turn, Amount { cost: detour + extra, log_factor: onward }, edit rng)
  }

  prove every other: List<Int> {
    if @can_list(start, other) and agree(other, path, at) {
      at < other.size and fork.has_link(other[at])
    }
  } by {
    @routes_part_at_a_fork(start, path, other, at)
  }
}

// All that's promised of each route in the list.
spec fn Routing.is_drawn(self, start: Size, route: Route) -> Bool {
  @can_list(start, route.links)
    and @is_true_to_its_links(start, route)
    and leads(@links, route.links, start, @goal)
    and never_revisits(route.nodes)
    and if @tolerance == 0.0 { @distances[start] == route.cost }
}
