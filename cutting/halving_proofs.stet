// The counting arguments by which the halving keeps track of each claimant.

part of halving

proof fn newcomers_are_distinct(members: [Claimant], hearing: Hearing) {
  require are_newcomers(members, hearing)
  claim every id: Int {
    members.count(member => member.id == id) == if 0 <= id < members.size { 1 } else { 0 }
  }
}

proof fn sorted_ids_are_positions(ids: [Int]) {
  require every j in 0..ids.size {
    every i in 0..=j { ids[i] <= ids[j] }
  }

  require every id in ids { 0 <= id < ids.size }
  require every id in 0..ids.size { ids.count_of(id) == 1 }
  claim every position, id in ids { id == position }

  if ids.is_empty() { return }
  last = ids.size - 1
  sorted_ids_are_positions(ids[..last])
}

// The claimant whose turn it is has no piece, and isn't in any other group.
proof fn is_in_one_place(halving: Halving, turn: Turn) {
  require halving.groups.last() is some(group)
    and group.next() is some(member)
    and member.id == turn.claimant

  spec last = halving.groups.size - 1
  spec next = halving.hearing.after(turn)
  claim halving.groups[last].count_of(turn.claimant) == 1
  claim every other in halving.groups[..last] { other.is_in(next) }
  claim are_owners(halving.owners, halving.pieces, next)
  claim every piece in halving.pieces { next.backs(piece) }

  id = turn.claimant
  owned = halving.pieces.count(piece => piece.claimant == id)
  last_takes_it_all(halving.groups, group => group.count_of(id))
  prove owned == 0
  prove every other in halving.groups[..last] { other.is_in(next) } by {
    others_are_unmoved(other, halving.hearing, turn)
  }
}

proof fn last_takes_it_all<T: Exact>(items: [T], amount: fn(T) -> Int) {
  require items.size > 0, every item in items { amount(item) >= 0 }
  require items.sum(amount) <= 1, amount(items[items.size - 1]) >= 1
  claim items.sum(amount) == 1 and amount(items[items.size - 1]) == 1
  claim every item in items[..items.size - 1] { amount(item) == 0 }
}
