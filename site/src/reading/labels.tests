import ./quantities { terms_in }
import ./tokens { tokens_in }

test "a label says more in a cell of its own than between spaces" {
  (words, between_spaces, in_cell): (Str, Part, Part) = each(
    ("Rate (°C/h)", :rate, :rate),
    ("Ramp time", :rate, :rate),
    ("Ramp to", :temperature, :temperature),
    ("Soak temp", :temperature, :temperature),
    ("Soak time", :hold, :hold),
    ("From (°C)", :other, :start),
    ("Start time", :other, :unused),
    ("Total (h)", :other, :unused),
    ("Seg", :other, :number),
    ("Duration", :other, :hold),
    ("Pause", :other, :hold),
    ("Time at temp", :rate, :hold),
    ("What to do", :temperature, :other),
  )
  terms = terms_in(tokens_in(words))
  expect (Label { terms }).part() == between_spaces
  expect (Label { terms, is_cell: true }).part() == in_cell
}
