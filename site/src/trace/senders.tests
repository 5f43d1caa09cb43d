fn halves(senders: Senders, test: Test) -> (Senders, Senders) {
  senders.split(test) else panic("it's settled")
}

test "a domain has more people than any that are named" {
  (at_out, _) = halves(Senders.anyone(), :from_domain("out"))
  (xi, others) = halves(at_out, :from("xi@out"))
  expect xi.example == "xi@out" and xi.split(:from_domain("out")) is none
  expect others.has("yan@out") and not others.has("xi@out") and not others.has("yan@far")
  expect others.split(:from_domain("far")) is none and others.split(:from("yan@out")) is not none
}

test "the example is never someone who has been ruled out, even if a rule names it" {
  var left = Senders.anyone()
  for round in 0..6 {
    was = copy left.example
    left =
      halves(left, if round % 2 == 0 { :from(was) } else { :from_domain(was.cut('@').1 else "") }).1
    expect left.has(left.example) and not left.has(was)
  }
}
