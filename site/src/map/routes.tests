import random
import ../mail/random_office { addresses, pick, random_company }
import ../trace/survey { survey }

test "every spot on a map can be reached from the sender" (seed: u32) {
  var rng = random.new(seed)
  for _ in 0..25 {
    var call = Interview { company: random_company(edit rng), caller: "ada@in" }
    if rng.below(4) > 0 { call.answer(:address(pick(edit rng, addresses))) }
    drawn = routes(call, survey(call) else panic("too many"))

    var reached = Set.of([Spot.sender])
    for _ in 0..drawn.spots.size {
      for hop, _ in drawn.hops {
        if reached.has(hop.from) { reached.add(hop.to) }
      }
    }

    expect reached == Set.of(drawn.spots.keys())
    expect drawn.hops.all((hop, _) => reached.has(hop.from))
  }
}
