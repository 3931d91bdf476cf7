import ./samples

test "an order gets the first stop range that covers its speed" {
  expect samples.coefficients.stop_range_at(0.1)?.max_m == 1
  expect samples.coefficients.stop_range_at(0.5)?.max_m == 1
  expect samples.coefficients.stop_range_at(0.501)?.max_m == 1.3
  expect samples.coefficients.stop_range_at(0.75)?.max_m == 1.5
  expect samples.coefficients.stop_range_at(0.751) is none
}
