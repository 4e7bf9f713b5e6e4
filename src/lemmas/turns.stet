// Why the turns off a squad's routes divide up the routes that are left.

part of detours

spec fn Turn.covers(self, path: [Int]) -> Bool {
  agree(path, @path, @at) and @at < path.size and path[@at] == @link
}

spec fn times_grouped(turns: [Turn], path: [Int]) -> Int { turns.count(turn => turn.covers(path)) }

spec fn times_listed(routes: [Route], path: [Int]) -> Int {
  routes.count(route => route.links == path)
}

spec fn Routing.can_turn(self, start: Size, turn: Turn) -> Bool {
  turn.at < turn.path.size and @can_begin(start, turn.path[..turn.at] + [turn.link])
}

proof fn Routing.beginning_is_a_path(self, start: Size, path: [Int]) {
  require @serves(start), @can_begin(start, path)

  spec end = @node_after(start, path, path.size)
  claim @serves(end) and leads(@links, path, start, end)
  claim if @tolerance == 0.0 {
    cost_of(@links, path) + rank(@distances, end) == rank(@distances, start)
  }

  if path.size > 0 { @beginning_is_a_path(start, path[..path.size - 1]) }
}

proof fn Routing.branch_is_a_turn(self, start: Size, turn: Turn, i: Int) {
  require @can_draw(start, turn.path), turn.at < turn.path.size
  require @forks[@links[turn.path[turn.at]].from].may_take(i)
  require @forks[@links[turn.path[turn.at]].from].branches[i].link == turn.link
  claim @can_turn(start, turn)
}

// No link leads closer from the goal, so one route is never the beginning of another.
proof fn Routing.routes_end_at_the_goal(self, start: Size, path: [Int], other: [Int]) {
  require @can_draw(start, path), @can_draw(start, other)
  claim agree(other, path, path.size) == (other == path)
}
