// Guesses that a loop with several ways back to its start is really two, one inside the other.
//
// loops.stet offers the inner loops that it may hold, and corrections.stet says when to guess. A
// wrong guess can cost an approval, but can't give one.
import ./contexts { Calls }
import ./instructions { Address }
import ./loops { Certainty, Loop }
import ./variants { VariantSet, both }

// A loop, as it's reached by one chain of calls. That names it in every search.
pub data LoopKey { calls: Calls, header: Address }

// The variants on which a search suggests that each loop was misread.
pub type Doubts = Map<LoopKey, VariantSet>

// The variants that may take each kind of inner loop for real, at each header.
pub type Offers = Map<(Address, Certainty), VariantSet>

// What one variant makes of one loop. With `has_part`, the inner loop is what leads to one latch.
// A guess at the counter makes it all of the ways to try a pass again, and is used in place of
// that for as long as it's being tried.
data Guess { has_part: Bool = false, counter: CounterGuess = :untried }
type CounterGuess = untried | trying(Size) | given_up

fn Guess.takes(self, inner: Certainty) -> Bool {
  if @counter is :trying(number) {
    inner == :retries(number)
  } else {
    @has_part and inner is :likely | :unlikely
  }
}

pub type Turn = take_part(Certainty) | first_counter | next_counter | give_up_counter

// Returns the guess that the turn leads to, and the inner loop that has to be on offer for it.
fn Guess.after(self, turn: Turn) -> (Guess, Certainty)? {
  match (turn, @counter) {
    (:take_part(kind), :untried | :given_up) if not @has_part =>
      (Guess { ..self, has_part: true }, kind)
    (:first_counter, :untried) => (Guess { ..self, counter: :trying(0) }, :retries(0))
    (:next_counter, :trying(number)) =>
      (Guess { ..self, counter: :trying(number + 1) }, :retries(number + 1))
    (:give_up_counter, :trying(_)) => (Guess { ..self, counter: :given_up }, :retries(0))
    else => none
  }
}

pub type Guesses { variant_count: Size, by_loop: Map<LoopKey, Holders> = Map() }

// The variants that hold each guess about one loop. Every variant holds just one.
type Holders = Map<Guess, VariantSet>

pub fn Guesses.new(variant_count: Size) -> Guesses { Guesses { variant_count } }

// Returns the variants on which the inner loop is real, when it's reached by these calls.
pub fn Guesses.taking(self, inner: Loop, calls: Calls) -> VariantSet {
  var found = VariantSet.new()
  holders = @by_loop.get(LoopKey { calls, header: inner.header }) else return found
  for guess, holding in holders {
    if guess.takes(inner.certainty) { found.add_all(holding) }
  }

  found
}

// Takes the turn at each loop that these variants doubt, if they can. Returns those that it
// changes.
pub fn Guesses.take_turn(
  edit self,
  turn: Turn,
  offers: Offers,
  doubts: Doubts,
  variants: VariantSet,
) -> VariantSet {
  var changed = VariantSet.new()
  for key, doubting in doubts {
    if not doubting.has_any(variants) { continue }

    edit holders = @by_loop.get_or_insert_by(key, () => {
      Map.of_pairs([(Guess {}, VariantSet.new().complement(@variant_count))])
    })

    for (guess, holding) in holders.map((guess, holding) => (guess, both(copy holding, doubting))) {
      (next, inner) = guess.after(turn) else continue
      able = offers.get((key.header, inner)) else continue
      turning = both(both(copy holding, variants), able)
      assign(edit holders, next, turning)
      changed.add_all(turning)
    }
  }

  changed
}

// At each header, undoes `take_part` on the variants that `variants_at` returns.
pub fn Guesses.drop_parts(edit self, variants_at: fn(Address) -> VariantSet) {
  for key, edit holders in @by_loop {
    for guess in holders.keys().filter(held => held.has_part) {
      dropping = both(variants_at(key.header), holders[guess])
      assign(edit holders, Guess { ..guess, has_part: false }, dropping)
    }
  }
}

pub fn Guesses.forget(edit self, variants: VariantSet) {
  for _, edit holders in @by_loop { assign(edit holders, Guess {}, variants) }
}

fn assign(edit holders: Holders, guess: Guess, variants: VariantSet) {
  if variants.is_empty() { return }

  for _, edit holding in holders { holding.remove_all(variants) }
  holders.get_or_insert(guess, VariantSet.new()).add_all(variants)
}

// Leaves out the variants that reach a header by a deep chain, unless that's plainly for its many
// callers. In tangled recursion a guess seldom helps, and each search finds more chains to guess
// at.
pub fn outside_deep_recursion(take doubts: Doubts) -> Doubts {
  var deep = Map<Address, VariantSet>(), plain = Map<Address, VariantSet>()
  for key, doubting in doubts {
    edit kind = if key.calls.is_deep() { deep } else { plain }
    kind.get_or_insert(key.header, VariantSet.new()).add_all(doubting)
  }

  for key, doubting in doubts {
    is_recursive = Set.of(key.calls.addresses).size < key.calls.addresses.size
    if is_recursive and edit plain.get(key.header) is some(others) { others.remove_all(doubting) }
  }

  for header, edit tangled in deep { tangled.remove_all(plain.get(header) else continue) }
  for key, edit doubting in doubts { doubting.remove_all(deep.get(key.header) else continue) }
  doubts
}
