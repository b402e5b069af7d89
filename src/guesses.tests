const key = LoopKey { calls: Calls { addresses: [], is_shared: false }, header: 7 }
const inner_loops: List<Certainty> = [:likely, :retries(0), :retries(1)]

fn offers_to(variant: Size) -> Offers {
  Map.of(inner_loops, inner => ((key.header, inner), VariantSet.of([variant])))
}

// Returns true if the turn changes the guess of variant 0, which doubts the loop.
fn Guesses.turns(edit self, turn: Turn, offers: Offers = offers_to(0)) -> Bool {
  first = VariantSet.of([0])
  @take_turn(turn, offers, Map.of_pairs([(key, first)]), first).has(0)
}

fn Guesses.taken_by(self, variant: Size) -> List<Certainty> {
  text = loops.Stretch { first: key.header, last: key.header }
  inner_loops.filter(certainty => {
    inner = Loop { header: key.header, latches: [], body: [], text, certainty }
    @taking(inner, key.calls).has(variant)
  })
}

test "each counter is tried once, in place of a part, and the part comes back after the last" {
  var guesses = Guesses.new(2)
  expect guesses.turns(:take_part(:likely)) and guesses.taken_by(0) == [:likely]
  expect guesses.turns(:first_counter) and guesses.taken_by(0) == [:retries(0)]
  expect guesses.turns(:next_counter) and guesses.taken_by(0) == [:retries(1)]
  expect not guesses.turns(:next_counter)
  expect guesses.turns(:give_up_counter) and guesses.taken_by(0) == [:likely]
  expect not guesses.turns(each(Turn.take_part(:likely), Turn.first_counter, Turn.next_counter))
  expect guesses.taken_by(1) == []
}

test "no part is taken while a counter is being tried" {
  var guesses = Guesses.new(1)
  expect guesses.turns(:first_counter) and not guesses.turns(:take_part(:likely))
  expect guesses.turns(:give_up_counter) and guesses.taken_by(0) == []
  expect guesses.turns(:take_part(:likely))
}

test "dropping a part leaves a counter, and forgetting lets it be tried again" {
  var guesses = Guesses.new(1)
  expect guesses.turns(:take_part(:likely)) and guesses.turns(:first_counter)
  guesses.drop_parts(_ => VariantSet.of([0]))
  expect guesses.taken_by(0) == [:retries(0)]
  expect guesses.turns(:give_up_counter) and guesses.taken_by(0) == []

  guesses.forget(VariantSet.of([0]))
  expect guesses.turns(:first_counter)
}

test "what's offered to another variant gives this one no turn" {
  var guesses = Guesses.new(2)
  expect not guesses.turns(each(Turn.take_part(:likely), Turn.first_counter), offers_to(1))
  expect guesses.turns(:first_counter)
  expect not guesses.turns(each(Turn.next_counter, Turn.give_up_counter), offers_to(1))
}
