// Why the turns off a squad's routes divide up the routes that are left.

part of detours

spec fn Turn.covers(self, path: [Int]) -> Bool {
  agree(path, @path, @at) and @at < path.size and @low <= path[@at] < @high
}

spec fn Search.times_covered(self, path: [Int]) -> Int {
  @turns.entries().count(turn => turn.covers(path))
}

spec fn times_listed(routes: [Route], path: [Int]) -> Int {
  routes.count(route => route.links == path)
}

spec fn Routing.is_on_a_route(self, start: Size, turn: Turn) -> Bool {
  turn.at < turn.path.size < max_count
    and @suits_a_squad(start, turn.path)
    and 0 <= turn.detour <= turn.at * max_cost
}

spec fn Routing.can_turn(self, start: Size, turn: Turn) -> Bool {
  @is_on_a_route(start, turn)
    and @has_open_link(@links[turn.path[turn.at]].from, turn.low, turn.high)
}

proof fn Routing.open_link_goes_on(self, start: Size, path: [Int], at: Int, number: Int) {
  require @serves(start), @suits_a_squad(start, path), 0 <= at < path.size
  require @has_open_link(@links[path[at]].from, number, number + 1)
  claim @suits_a_squad_so_far(start, path[..at] + [number])

  @beginning_is_a_path(start, path)
}

proof fn Routing.routes_part_at_a_fork(self, start: Size, path: [Int], other: [Int], at: Int) {
  require @serves(start), @suits_a_squad(start, path), @suits_a_squad(start, other)
  require 0 <= at < path.size, agree(other, path, at)

  spec node = @links[path[at]].from
  claim at < other.size and is_way_on(@links, @distances, node, other[at])
  claim not @forks[node].is_end() and @forks[node].has_link(other[at])
  claim @is_open(@links[other[at]])

  prove @node_after(start, other, at) == node
  @beginning_is_a_path(start, path[..at])
  @beginning_is_a_path(start, other)
}

// No link leads closer from the goal, so one route is never the beginning of another.
proof fn Routing.routes_end_at_the_goal(self, start: Size, path: [Int], other: [Int]) {
  require @suits_a_squad(start, path), @suits_a_squad(start, other)
  claim agree(other, path, path.size) == (other == path)
}
