// Hands out each item once, from the lowest rank up. An item's rank can be lowered while it waits.

pub data Rank { height: i128, hops: Int }

pub fn Rank.is_below(self, other: Rank) -> Bool { (@height, @hops) < (other.height, other.hops) }

// An item gets another turn each time that its rank is lowered, and only its first turn counts.
data Turn { rank: Rank, item: Int }

fn comes_first(a: Turn, b: Turn) -> Bool { a.rank.is_below(b.rank) }

pub type Queue {
  turns: Heap<Turn>,
  pub readonly is_done: List<Bool>,
  pub readonly ranks: ProofOnly<List<Rank>>,
}
  claim @ranks.size == @is_done.size and is_heap(@turns.items(), comes_first)
  claim are_turns(@turns.items(), @ranks, @is_done)

pub fn Queue.new(ranks: [Rank]) -> Queue {
  claim never panics
  claim result.ranks == ranks and not result.is_done.has(true)

  turns = List.filled_by(ranks.size, item => Turn { rank: ranks[item], item })
  Queue {
    turns: Heap.of(turns, comes_first),
    is_done: List.filled(ranks.size, false),
    ranks: proof_only(ranks),
  }
}

internal fn Queue.lower(edit self, item: Int, rank: Rank) {
  proved require 0 <= item < @ranks.size and not @ranks[item].is_below(rank)
  claim never panics
  claim @ranks == (old @ranks).with_item_at(item, rank) and @is_done == old @is_done

  @turns.push(Turn { rank, item }, comes_first)
  @ranks = proof_only(@ranks.with_item_at(item, rank))
}

// Returns a waiting item of the lowest rank, which is then done.
internal fn Queue.next(edit self) -> Int {
  proved require @is_done.has(false)
  claim never panics
  claim terminates
  claim @ranks == old @ranks and 0 <= result < @ranks.size
  claim not (old @is_done)[result] and @is_done == (old @is_done).with_item_at(result, true)
  claim every other, rank in @ranks { @is_done[other] or not rank.is_below(@ranks[result]) }

  loop {
    invariant @is_done == old @is_done and is_heap(@turns.items(), comes_first)
    decreases @turns.size

    turn = @turns.pop(comes_first) else panic("a waiting item has a turn")
    if not @is_done[turn.item] {
      @is_done[turn.item] = true
      return turn.item
    }
  }
}

// The terms below are for claims, and are never compiled.

// Each waiting item has a turn at its rank, and no item has one below it.
spec fn are_turns(turns: [Turn], ranks: [Rank], is_done: [Bool]) -> Bool {
  ranks.size == is_done.size
    and (every turn in turns {
      0 <= turn.item < ranks.size and not turn.rank.is_below(ranks[turn.item])
    })
    and every item, rank in ranks {
      is_done[item] or any turn in turns { turn.item == item and turn.rank == rank }
    }
}
