import ./office { filter_rule, mail, office }

test "the first filter rule that's on and matches decides" {
  (hold, mark) = (filter_rule([], :quarantine), filter_rule([], :mark))
  others = [FilterRule { ..mark, is_on: false }, filter_rule([:has_attachments], :mark)]
  expect quarantines(office([], others + [hold, mark]), mail("ada@in"))
  expect not quarantines(office([], others + [mark, hold]), mail("ada@in"))
}
