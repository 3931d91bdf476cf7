import tasks
import ./samples

// Each order takes a second, and the even ones are reported.
fn page_of(ids: [Int], budget: Budget) -> (List<Int>, Int?) {
  orders =
    ids.map(id => OpenOrder { id, reference: "", revision: 1, duty: samples.duty, approval: none })
  var reported = List<Int>()
  next = go_through(orders, budget, order => {
    _ = tasks.sleep(1s)
    if order.id % 2 == 0 { reported.push(order.id) }
  })

  (reported, next)
}

test "a page that stops early says where" {
  expect page_of([], usual_budget) == ([], none)
  expect page_of([2, 5, 8], Budget { orders: 3, time: 1h }) == ([2, 8], none)
  expect page_of([2, 5, 8], Budget { orders: 2, time: 1h }) == ([2], some(5))
  expect page_of([2, 5, 8], Budget { orders: 9, time: 1.5s }) == ([2], some(5))
  expect page_of([2, 5, 8], Budget { orders: 9, time: 0s }) == ([2], some(2))
}
