// Why following the pieces' links stays among the pieces, and goes in their sources' order.

part of cutting

// For each piece, how many come before it in the linked list.
spec data Places { items: List<Int> = [] }

spec fn Places.of(self, id: Int) -> Int {
  if 0 <= id < @items.size { @items[id] } else { -1 }
}

spec fn Places.in_order(count: Int) -> Places { Places { items: range_list(0, count) } }

// The places once a new piece has been linked in after `id`.
spec fn Places.with_one_after(self, id: Int) -> Places {
  opaque

  claim result.items.size == @items.size + 1 and result.items[@items.size] == @of(id) + 1
  claim every i in 0..@items.size { result.items[i] == @items[i] + Int(@items[i] > @of(id)) }

  Places { items: @items.map(place => place + Int(place > @of(id))) + [@of(id) + 1] }
}

// The last piece's link can be anything.
spec fn leads_on(pieces: [Piece], places: Places, id: Int) -> Bool {
  opaque

  0 <= id < pieces.size
    and (places.of(id) == pieces.size - 1
      or (pieces[id][next_lane] < pieces.size
        and places.of(pieces[id][next_lane]) == places.of(id) + 1
        and pieces[id][source_lane] <= pieces[Int(pieces[id][next_lane])][source_lane]))
}

spec fn are_linked(pieces: [Piece], places: Places) -> Bool {
  opaque

  places.items.size == pieces.size
    and (pieces.size == 0 or places.items[0] == 0)
    and (every i in 0..pieces.size { 0 <= places.items[i] < pieces.size })
    and (every j in 0..pieces.size {
      every i in 0..j { places.items[i] != places.items[j] }
    })
    and every i in 0..pieces.size { leads_on(pieces, places, i) }
}

proof fn first_is_linked(pieces: [Piece], places: Places) {
  require are_linked(pieces, places)
  claim pieces.size == 0 or places.of(0) == 0
}

proof fn row_is_linked(pieces: [Piece]) {
  require every i in 0..pieces.size { pieces[i][next_lane] == i + 1 }
  require every j in 0..pieces.size {
    every i in 0..j { pieces[i][source_lane] <= pieces[j][source_lane] }
  }

  claim are_linked(pieces, Places.in_order(pieces.size))
}

spec fn is_linked_alike(a: Piece, b: Piece) -> Bool {
  a[source_lane] == b[source_lane] and a[next_lane] == b[next_lane]
}

proof fn same_links_are_linked(before: [Piece], now: [Piece], places: Places) {
  require are_linked(before, places),
    now.size == before.size,
    every i in 0..now.size { is_linked_alike(before[i], now[i]) }
  claim are_linked(now, places)
}

proof fn split_is_linked(before: [Piece], now: [Piece], places: Places, id: Int) {
  spec moved = places.with_one_after(id)

  require are_linked(before, places), now.size == before.size + 1, 0 <= id < before.size
  require every i in 0..before.size {
    now[i][source_lane] == before[i][source_lane]
      and now[i][next_lane] == if i == id { before.size } else { Int(before[i][next_lane]) }
  }

  require is_linked_alike(before[id], now[before.size])

  claim are_linked(now, moved)
}
