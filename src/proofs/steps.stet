// Why making room, one request at a time, keeps its promises.
part of steps

pub proof fn nobody_is_let_in_yet(start: Layout) {
  claim makes_room(start, start)

  prove lets_in(start, Latecomers { order: [] }.order, start)
}

pub proof fn one_more_is_let_in(start: Layout, before: Layout, booth: Booth, after: Layout) {
  require makes_room(start, before)
  require is_let_in(before, booth, after) and passes_over_no_sponsor(before, booth)
  claim makes_room(start, after)

  prove after.takes_nothing_from(before) and moves_only_rivals(before, after)

  more_booths_book_more(before, after, booth)
  prove every late: Latecomers {
    if lets_in(start, late.order, before) {
      any later: Latecomers { lets_in(start, later.order, after) }
    }
  } by {
    spec later = Latecomers { order: late.order + [booth] }
    prove lets_in(start, later.order, after)
  }
}
