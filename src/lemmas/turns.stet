// Why the turns off a squad's routes divide up the routes that are left.

part of detours

spec fn Turn.covers(self, path: [Int]) -> Bool {
  agree(path, @path, @at) and @at < path.size and path[@at] == @link
}

spec fn times_grouped(turns: [Turn], path: [Int]) -> Int { turns.count(turn => turn.covers(path)) }

spec fn times_listed(routes: [Route], path: [Int]) -> Int {
  routes.count(route => route.links == path)
}

spec fn Routing.can_turn(self, start: Size, turn: Turn) -> Bool {
  turn.at < turn.path.size and @can_begin(start, turn.path[..turn.at] + [turn.link])
}

proof fn Routing.beginning_is_a_path(self, start: Size, path: [Int]) {
  require @serves(start), @is_begun(start, path)

  spec end = @node_after(start, path, path.size)
  claim @serves(end) and leads(@links, path, start, end)

  spec detour = cost_of(@links, path) + rank(@distances, end) - rank(@distances, start)
  claim detour >= 0
  claim (detour == 0) == every number in path { is_cheapest_way_on(@links[number], @distances) }

  if path.size > 0 { @beginning_is_a_path(start, path[..path.size - 1]) }
}

proof fn Routing.open_link_is_a_turn(self, start: Size, turn: Turn) {
  require @can_list(start, turn.path), turn.at < turn.path.size
  require is_way_on(@links, @distances, @links[turn.path[turn.at]].from, turn.link)
  require @is_open(@links[turn.link])
  claim @can_turn(start, turn)
}

proof fn Routing.suitable_route_can_be_listed(self, start: Size, path: [Int]) {
  require @serves(start)
  claim if @suits_a_squad(start, path) { @can_list(start, path) }

  if @is_begun(start, path) { @beginning_is_a_path(start, path) }
}

proof fn Routing.routes_part_at_a_fork(self, start: Size, path: [Int], other: [Int], at: Int) {
  require @serves(start), @can_list(start, path), @can_list(start, other)
  require 0 <= at < path.size, agree(other, path, at)

  spec node = @links[path[at]].from
  claim at < other.size and is_way_on(@links, @distances, node, other[at])
  claim not @forks[node].is_end() and @forks[node].has_link(other[at])

  prove @node_after(start, other, at) == node
  @beginning_is_a_path(start, path[..at])
}

// No link leads closer from the goal, so one route is never the beginning of another.
proof fn Routing.routes_end_at_the_goal(self, start: Size, path: [Int], other: [Int]) {
  require @can_list(start, path), @can_list(start, other)
  claim agree(other, path, path.size) == (other == path)
}
