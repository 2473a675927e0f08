import ./fraction { Fraction }
import ./printed { Style }

fn sum_to_60_places(above: Size, count: Size) -> Text {
  units = Discounts(above + count).sum(above, count)
  Style { places: 60 }.round(Fraction { top: units, bottom: nat(1).shl(unit_bits) }).text()
}

test "rank 2^n - 1 is discounted to 1/n" {
  n = each(1..=16)
  expect sum_to_60_places((1 << n) - 2, 1) == Style { places: 60 }.round(Fraction(1, n)).text()
}

// These come from Python's decimal module, working to 100 digits.
test "other discounts and their sums are right to 60 places" {
  expect sum_to_60_places(1, 1) == "0.630929753571457437099527114342760854299585640131880427870655"
  expect sum_to_60_places(0, 10) == "4.543559338088345357517103692505308245574887245288636097827132"
  expect sum_to_60_places(100, 9_900)
    == "842.762112308855386129845738343134069236068497590243533563347546"
}

expect Discounts(0).sum(0, 0).is_zero()
