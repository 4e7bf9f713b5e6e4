// The links that are open to a squad, and what the routes by them weigh. Those are all the links
// that lead closer to the goal, or with no tolerance, those that make no detour.

part of detours

// A node with more ways on than this is a hub. Adding up fewer is quicker than making a menu.
const few_links = 8

// The menu of each hub that a listed route has passed.
type Menus = Map<Int, Menu>

// The total weight of the routes that leave the node by a link in `low..high`, or none if a squad
// may take no such link.
fn Routing.weight_between(self, node: Size, low: Size, high: Size, edit menus: Menus) -> Amount? {
  proved require node < @forks.size and @are_menus(menus)
  claim terminates
  claim never panics
  claim @are_menus(menus) and (result is not none) == @has_open_link(node, low, high)
  claim if result is some(total) { 0 <= total.cost <= max_cost }

  branches = @forks[node].branches
  if branches.size > few_links {
    return menus.get_or_insert_by(node, () => @menu_of(node)).weight_between(low, high)
  }

  var total: Amount? = none
  for branch in branches {
    if low <= branch.link < high and @weight_by(branch.link) is some(weight) {
      total = if total is some(sum) { sum.plus(weight, @tolerance) } else { weight }
    }
  }

  total
}

fn Routing.menu_of(self, node: Size) -> Menu {
  proved require node < @forks.size
  claim never panics
  claim @is_menu_of(node, result)

  var links = List<Size>(), weights = List<Amount>()
  for branch in @forks[node].branches {
    weights.push(@weight_by(branch.link) else continue)
    links.push(branch.link)
  }

  Menu.new(links, weights, @tolerance)
}

// The total weight of the routes that go on by this link, or none if a squad may not take it.
fn Routing.weight_by(self, number: Size) -> Amount? {
  proved require number < @links.size and leads_closer(@links[number], @distances)
  claim never panics
  claim (result is not none) == @is_open(@links[number])
  claim if result is some(weight) { 0 <= weight.cost <= max_cost }

  link = @links[number]
  detour = detour_of(link, @distances)
  if detour > 0 and @tolerance == 0.0 { return none }
  Amount { cost: detour, log_factor: @forks[link.to].log_weight_in(base_log_unit) }
}

// Of the links that lead closer, a squad may take this one.
spec fn Routing.is_open(self, link: Link) -> Bool {
  @tolerance > 0.0 or is_cheapest_way_on(link, @distances)
}

spec fn Routing.has_open_link(self, node: Int, low: Int, high: Int) -> Bool {
  0 <= node < @forks.size and any branch in @forks[node].branches {
    low <= branch.link < high and @is_open(@links[branch.link])
  }
}

// The menu has just those of the node's links that a squad may take.
spec fn Routing.is_menu_of(self, node: Int, menu: Menu) -> Bool {
  0 <= node < @forks.size
    and (every number in menu.links { @has_open_link(node, number, number + 1) })
    and every branch in @forks[node].branches {
      if @is_open(@links[branch.link]) { menu.links.has(branch.link) }
    }
}

spec fn Routing.are_menus(self, menus: Menus) -> Bool {
  every node, menu in menus { @is_menu_of(node, menu) }
}
