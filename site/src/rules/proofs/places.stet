// Why sorting the standings keeps their places, and why those follow the totals.
part of results

spec fn are_earned(standings: [Standing]) -> Bool {
  every standing in standings {
    standing.place == earned_place(standings.map(it => it.card), standing.card)
  }
}

proof fn order_changes_no_place(sorted: [Standing], standings: [Standing]) {
  require is_permutation(sorted, standings), are_earned(standings)
  claim are_earned(sorted)
}

// This is why a lower total has a better place: every car that's ahead of the better one is ahead
// of the worse one, and so is the better one itself.
proof fn fewer_are_ahead(rivals: [Card], better: Card, worse: Card) {
  require better.total < worse.total
  claim rivals.count(rival => is_ahead(rival, better)) + (if rivals.has(better) { 1 } else { 0 })
    <= rivals.count(rival => is_ahead(rival, worse))

  if rivals.size > 0 { fewer_are_ahead(rivals[..rivals.size - 1], better, worse) }
}

proof fn places_are_fair(standings: [Standing]) {
  require are_earned(standings)
  claim every one in standings {
    every other in standings { is_fair(one, other) }
  } by {
    cards = standings.map(it => it.card)
    if one.card.total < other.card.total {
      prove cards.has(one.card)
      fewer_are_ahead(cards.filter(is_complete), one.card, other.card)
    }
  }
}
