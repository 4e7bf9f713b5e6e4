// Why the turns off a squad's routes divide up the routes that are left.

part of detours

spec fn Turn.covers(self, path: [Int]) -> Bool {
  agree(path, @path, @at) and @at < path.size and @low <= path[@at] < @high
}

spec fn times_grouped(turns: [Turn], path: [Int]) -> Int { turns.count(turn => turn.covers(path)) }

spec fn times_listed(routes: [Route], path: [Int]) -> Int {
  routes.count(route => route.links == path)
}

spec fn Routing.is_on_a_route(self, start: Size, turn: Turn) -> Bool {
  turn.at < turn.path.size < max_count and @can_list(start, turn.path)
}

spec fn Routing.can_turn(self, start: Size, turn: Turn) -> Bool {
  @is_on_a_route(start, turn)
    and @has_open_link(@links[turn.path[turn.at]].from, turn.low, turn.high)
}

spec fn Routing.are_turns(self, start: Size, turns: [Turn]) -> Bool {
  every turn in turns { @can_turn(start, turn) }
}

spec fn Routing.has_open_link(self, node: Int, low: Int, high: Int) -> Bool {
  0 <= node < @forks.size and any branch in @forks[node].branches {
    low <= branch.link < high and @is_open(@links[branch.link])
  }
}

// The menu has just those of the node's links that a squad may take.
spec fn Routing.is_menu_of(self, node: Int, menu: Menu) -> Bool {
  0 <= node < @forks.size
    and (every number in menu.links { @has_open_link(node, number, number + 1) })
    and every branch in @forks[node].branches {
      if @is_open(@links[branch.link]) { menu.links.has(branch.link) }
    }
}

spec fn Routing.are_menus(self, menus: Menus) -> Bool {
  every node, menu in menus { @is_menu_of(node, menu) }
}

proof fn Routing.beginning_is_a_path(self, start: Size, path: [Int]) {
  require @serves(start), @is_begun(start, path)

  spec end = @node_after(start, path, path.size)
  claim @serves(end) and leads(@links, path, start, end)

  spec detour = cost_of(@links, path) + rank(@distances, end) - rank(@distances, start)
  claim detour >= 0
  claim (detour == 0) == every number in path { is_cheapest_way_on(@links[number], @distances) }

  if path.size > 0 { @beginning_is_a_path(start, path[..path.size - 1]) }
}

proof fn Routing.open_link_goes_on(self, start: Size, path: [Int], at: Int, number: Int) {
  require @can_list(start, path), 0 <= at < path.size
  require @has_open_link(@links[path[at]].from, number, number + 1)
  claim @can_begin(start, path[..at] + [number])
}

proof fn Routing.suitable_route_can_be_listed(self, start: Size, path: [Int]) {
  require @serves(start)
  claim if @suits_a_squad(start, path) { @can_list(start, path) }

  if @is_begun(start, path) { @beginning_is_a_path(start, path) }
}

proof fn Routing.routes_part_at_a_fork(self, start: Size, path: [Int], other: [Int], at: Int) {
  require @serves(start), @can_list(start, path), @can_list(start, other)
  require 0 <= at < path.size, agree(other, path, at)

  spec node = @links[path[at]].from
  claim at < other.size and is_way_on(@links, @distances, node, other[at])
  claim not @forks[node].is_end() and @forks[node].has_link(other[at])

  prove @node_after(start, other, at) == node
  @beginning_is_a_path(start, path[..at])
}

// No link leads closer from the goal, so one route is never the beginning of another.
proof fn Routing.routes_end_at_the_goal(self, start: Size, path: [Int], other: [Int]) {
  require @can_list(start, path), @can_list(start, other)
  claim agree(other, path, path.size) == (other == path)
}
