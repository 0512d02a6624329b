// What can be offered when a request's supporters fall short.
import ./money { Price }
import ./request { Request, Version }

// `fallback` is the proposer's own cheaper version. `ceiling` is the most that any version can
// cost.
pub data Offers { fallback: Version?, ceiling: Price }

// `available` is what the supporters have left between them.
pub fn offers_for(request: Request, available: Int) -> Offers? {
  // Something is offered whenever they fall short, unless they have nothing at all.
  claim (result is not none) == (0 < available < request.cost())

  // They can afford whatever is offered, and a fallback that they can afford is never left out.
  claim if result is some(offers) {
    offers.ceiling == available
      and offers.fallback
        == if request.wish.fallback is some(version) and version.cost <= available {
          some(version)
        } else {
          none
        }
  }

  if available >= request.cost() { return none }
  ceiling = try Price.of(available)
  is_within_reach = request.wish.fallback is some(version) and version.cost <= ceiling
  Offers { fallback: if is_within_reach { request.wish.fallback } else { none }, ceiling }
}
