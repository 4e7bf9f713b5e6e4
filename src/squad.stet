// Draws several routes, all different.
//
// Drawing again after a repeat could take forever, since the routes that are left may be very rare.
// So those are kept in groups, by where they turn off the routes that have been listed. A group is
// drawn by its total weight, and then a route within it by the usual walk. The rest of that group
// is divided in the same way, by where it turns off the new route.

part of detours

// The routes that follow a listed path for its first `at` links, and then take another link.
data Turn { path: Frozen<List<Int>>, at: Size, link: Size }

fn Routing.draw_distinct(self, start: Size, count: Int, edit rng: Rng) -> List<Route>
    fails CountError {
  proved require @serves(start)

  if count < 0 { fail :negative_count }

  // Nothing but the end of the loop depends on the count, so a higher one only adds to the list.
  var routes = List<Route>(), turns = Race<Turn>.new(), beginning = List<Int>()
  while routes.size < count {
    if routes.last() is some(latest) {
      @enter_turns(latest.links, beginning.size, edit turns, edit rng)
      turn = turns.next() else break
      beginning = turn.path[..turn.at] + [turn.link]
    }

    routes.push(@draw_rest(start, beginning, edit rng))
  }

  routes
}

// Enters each way to turn off the path after its first `shared` links. The turns before that were
// entered for an earlier route.
fn Routing.enter_turns(self, links: [Int], shared: Size, edit turns: Race<Turn>, edit rng: Rng) {
  path = Frozen.of(copy links)
  var log_weight_so_far = 0.0
  for at, taken in links {
    if at >= shared {
      fork = @forks[@links[taken].from]
      for i, branch in fork.branches {
        if branch.link != taken and fork.holds_tickets(i) {
          onward = @forks[@links[branch.link].to].log_weight_in(0.0)
          log_weight = log_weight_so_far + @log_weight_of_link(branch.link) + onward
          turns.enter(Turn { path, at, link: branch.link }, log_weight, edit rng)
        }
      }
    }

    log_weight_so_far += @log_weight_of_link(taken)
  }
}

fn Routing.log_weight_of_link(self, number: Size) -> F64 {
  log_weight_of(detour_of(@links[number], @distances), @tolerance)
}
