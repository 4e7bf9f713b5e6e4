// Why loading a link changes only the counts at its two ends.

part of detours

// The prover can find this alone, but only by a long search, which may fail in a user's program.
proof fn one_load_changes_one_term(
  links: [Link],
  before: [Int],
  after: [Int],
  number: Int,
  node: Int,
) {
  require before.size == links.size, after.size == links.size, 0 <= number < links.size
  require every i in 0..links.size { i == number or after[i] == before[i] }

  spec added = after[number] - before[number]
  claim arrivals(links, after, node)
    == arrivals(links, before, node) + only_at(links[number].to, node, added)
  claim departures(links, after, node)
    == departures(links, before, node) + only_at(links[number].from, node, added)

  // Of the arrivals, only this link's term differs.
  sum_differs_at(
    range_list(0, links.size),
    number,
    i => if links.get(i)?.to == node { after.get(i) else 0 } else { 0 },
    i => if links.get(i)?.to == node { before.get(i) else 0 } else { 0 },
  )

  // The same goes for the departures.
  sum_differs_at(
    range_list(0, links.size),
    number,
    i => if links.get(i)?.from == node { after.get(i) else 0 } else { 0 },
    i => if links.get(i)?.from == node { before.get(i) else 0 } else { 0 },
  )
}
