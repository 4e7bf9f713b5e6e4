// Draws several routes, all different.
//
// Drawing again after a repeat could take forever, since the routes that are left may be very rare.
// So those are kept in groups, by where they turn off the routes that have been listed. A group is
// drawn by its total weight, and then a route within it by the usual walk. The rest of that group
// is divided in the same way, by where it turns off the new route.

part of detours

// The routes that follow a listed path for its first `at` links, and then take another link.
data Turn { path: Frozen<List<Int>>, at: Size, link: Size }

fn Routing.draw_distinct(self, start: Size, count: Int, edit rng: Rng) -> List<Route>
    fails CountError {
  proved require @serves(start)
  claim terminates
  claim never panics
  claim fails == (count < 0)
  claim if count <= 0 { identical(rng, old rng) }
  claim if succeeds { result.size <= count and all_differ(result) }
  claim if succeeds {
    every route in result { @is_drawn(start, route) }
  }

  claim if succeeds and result.size < count {
    every path: List<Int> {
      if @can_draw(start, path) { is_listed(result, path) }
    }
  }

  if count < 0 { fail :negative_count }

  // The count only decides when to stop, so a higher one only adds to the list.
  var routes = List<Route>(), turns = Race<Turn>.new(), beginning = List<Int>()
  while routes.size < count {
    invariant routes.size <= count and all_differ(routes)
    invariant if count == 0 { identical(rng, old rng) }
    invariant @can_begin(start, beginning)

    // Each route is in just one place: the list, a group that waits, or the group being drawn.
    invariant every path: List<Int> {
      if @can_draw(start, path) {
        times_listed(routes, path)
            + times_grouped(turns.entries(), path)
            + Int(agree(path, beginning, beginning.size))
          == 1
      }
    }

    decreases count - routes.size

    route = @draw_rest(start, beginning, edit rng)
    prove times_listed(routes, route.links) == 0
    routes.push(route)
    if routes.size == count { break }

    latest = Frozen.of(routes[routes.size - 1].links)
    @enter_turns(start, latest, beginning.size, edit turns, edit rng)

    turn = turns.next() else break
    beginning = turn.path[..turn.at] + [turn.link]
  }

  routes
}

// Enters each way to turn off the path after its first `shared` links. The turns before that were
// entered for an earlier route.
fn Routing.enter_turns(
  self,
  start: Size,
  path: Frozen<List<Int>>,
  shared: Size,
  edit turns: Race<Turn>,
  edit rng: Rng,
) {
  proved require @serves(start) and @can_draw(start, path) and shared <= path.size
  proved require every turn in turns.entries() { @can_turn(start, turn) }
  claim terminates
  claim never panics
  claim every turn in turns.entries() { @can_turn(start, turn) }
  claim every other: List<Int> {
    if @can_draw(start, other) {
      times_grouped(turns.entries(), other) + Int(other == path.value)
        == times_grouped((old turns).entries(), other) + Int(agree(other, path, shared))
    }
  }

  var log_weight = 0.0
  for at, taken in path {
    invariant every other: List<Int> {
      if @can_draw(start, other) {
        times_grouped(turns.entries(), other) + Int(agree(other, path, max(at, shared)))
          == times_grouped((old turns).entries(), other) + Int(agree(other, path, shared))
      }
    }

    if at >= shared {
      @enter_turns_at(start, path, at, log_weight, edit turns, edit rng)
    }

    log_weight += @log_weight_of_link(taken)
  }

  prove every other: List<Int> {
    if @can_draw(start, other) { agree(other, path, path.size) == (other == path.value) }
  } by {
    @routes_end_at_the_goal(start, path, other)
  }
}

// Enters the other links out of one node of the path. The weight is that of the links up to there.
fn Routing.enter_turns_at(
  self,
  start: Size,
  path: Frozen<List<Int>>,
  at: Size,
  log_weight: F64,
  edit turns: Race<Turn>,
  edit rng: Rng,
) {
  proved require @serves(start) and @can_draw(start, path) and at < path.size
  proved require every turn in turns.entries() { @can_turn(start, turn) }
  claim terminates
  claim never panics
  claim every turn in turns.entries() { @can_turn(start, turn) }
  claim every other: List<Int> {
    if @can_draw(start, other) {
      times_grouped(turns.entries(), other) + Int(agree(other, path, at + 1))
        == times_grouped((old turns).entries(), other) + Int(agree(other, path, at))
    }
  }

  fork = @forks[@links[path[at]].from]
  for i, branch in fork.branches {
    invariant every turn in turns.entries() { @can_turn(start, turn) }
    invariant every other: List<Int> {
      times_grouped(turns.entries(), other)
        == times_grouped((old turns).entries(), other) + Int(
          agree(other, path, at)
            and at < other.size
            and other[at] != path[at]
            and any done in 0..i {
              fork.branches[done].link == other[at] and fork.may_take(done)
            }
        )
    }

    if branch.link == path[at] or not fork.holds_tickets(i) { continue }

    onward = @forks[@links[branch.link].to].log_weight_in(0.0)
    turn = Turn { path, at, link: branch.link }
    proof @branch_is_a_turn(start, turn, i)
    turns.enter(turn, log_weight + @log_weight_of_link(branch.link) + onward, edit rng)
  }

  prove every other: List<Int> {
    if @can_draw(start, other) and agree(other, path, at) {
      at < other.size and fork.may_take_link(other[at])
    }
  }
}

fn Routing.log_weight_of_link(self, number: Size) -> F64 {
  proved require number < @links.size and leads_closer(@links[number], @distances)

  log_weight_of(detour_of(@links[number], @distances), @tolerance)
}

// All that's promised of a single draw.
spec fn Routing.is_drawn(self, start: Size, route: Route) -> Bool {
  @can_draw(start, route.links)
    and @is_true_to_its_links(start, route)
    and leads(@links, route.links, start, @goal)
    and never_revisits(route.nodes)
    and if @tolerance == 0.0 { @distances[start] == route.cost }
}
