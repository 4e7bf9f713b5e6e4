// Walkers cross a park from S to G, around its ponds. For each of three tolerances, this shows one
// walker's route on the left, and where a crowd wears down the grass on the right.

import detours { Link, Network, Plan }
import random

const park: List<Text> = [
  "                                  ",
  "                                  ",
  "          ~~~~~                   ",
  "        ~~~~~~~~~      ~~~        ",
  " S       ~~~~~~~      ~~~~~       ",
  "           ~~~        ~~~~~     G ",
  "                       ~~~        ",
  "                ~~~               ",
  "               ~~~~~              ",
  "                                  ",
]

const width = park[0].size
const ground = park.join("")
const walkers = 1000

// Each square is a node, with a link to each dry neighbor. A diagonal step costs 14, against 10.
fn footpaths() -> Network {
  var links = List<Link>()
  for from in 0..ground.size {
    for down in -1..=1 {
      for across in -1..=1 {
        x = from % width + across
        to = from + down * width + across
        if to != from and 0 <= x < width and is_dry(from) and is_dry(to) {
          links.push(Link { from, to, cost: if down == 0 or across == 0 { 10 } else { 14 } })
        }
      }
    }
  }

  Network.new(ground.size, links)
}

fn is_dry(square: Int) -> Bool { ground.get(square) is some(mark) and mark != '~' }

table wear(visitors: Int) -> Char {
  0         => ' '
  1..=29    => '.'
  30..=99   => ':'
  100..=299 => '+'
  else      => '#'
}

// One row of the park, with `mark` drawn on the grass.
fn picture(row: Int, mark: fn(Int) -> Char) -> Text {
  var line = ""
  for square in row * width..(row + 1) * width {
    line.push_char(if ground[square] == ' ' { mark(square) } else { Char(ground[square]) })
  }

  line
}

fn main() {
  start = ground.find('S') else panic("the park has a start")
  goal = ground.find('G') else panic("the park has a goal")
  paths = footpaths()
  var rng = random.new(2027)

  for tolerance in [0.0, 2.0, 5.0] {
    plan = Plan.new(paths, start, goal, tolerance)
    route = plan.draw(edit rng)

    var visitors = List.filled(ground.size, 0)
    for number, load in plan.loads(walkers, edit rng) { visitors[paths.links[number].to] += load }

    rarity = -route.probability.log10()
    Console.print("Tolerance {tolerance}. The cheapest route costs {plan.least_cost}.")
    Console.print(
      "This one costs {route.cost}, and comes up once in 10^{rarity.to_fixed(1)} draws."
    )
    for row in 0..park.size {
      walk = picture(row, square => if route.nodes.has(square) { 'o' } else { ' ' })
      Console.print("|{walk}|{picture(row, square => wear(visitors[square]))}|")
    }

    Console.print("")
  }
}
