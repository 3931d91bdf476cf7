import tasks
import server/scenarios
import ./samples
import ./scenes { admin, approve_best, database_refuses, hire, with_samples, with_server }

with scenarios

const taller: Text = json.encode(Duty { ..samples.duty, height_m: 6 })

test "sales staff enter an order, and its revision counts changes to its duty" {
  with_server(() => {
    (sam, pat) = (hire("sam", :sales), hire("pat", :purchasing))
    expect scenes.add_order(sam, "Mall").int_at("revision") == 1
    expect scenes.add_order(sam, "Mall").text_at("code") == "reference_taken"
    expect pat.get("/orders/1").json_at("duty") == json.encode(samples.duty)

    expect sam.put("/orders/1/duty", taller).int_at("revision") == 2
    expect sam.put("/orders/1/duty", taller).int_at("revision") == 2
    expect pat.get("/orders?reference=Mall").json_at("items.0.duty") == taller
    expect sam.put("/orders/9/duty", taller).status() == 404
  })
}

test "nobody else changes orders" {
  with_server(() => {
    _ = scenes.add_order(hire("sam", :sales), "Mall")
    for other in [admin(), hire("eve", :engineer), hire("pat", :purchasing)] {
      expect scenes.add_order(other, "Station").status() == 403
      expect other.put("/orders/1/duty", taller).status() == 403
      expect other.post("/orders/1/cancel", "").status() == 403
      expect other.post("/orders/1/complete", "").status() == 403
    }
  })
}

test "a duty that's out of range is refused, as when it's in the wrong unit" {
  with_server(() => {
    sam = hire("sam", :sales)
    _ = scenes.add_order(sam, "Mall")
    for (good, bad) in [
      ("6.000", "6000"),
      ("6.000", "0"),
      ("1.000", "-1"),
      ("0.500", "30"),
      ("medium", "busy"),
    ] {
      expect sam.put("/orders/1/duty", taller.replace(good, bad)).status() == 400
    }
  })
}

test "a canceled order is final" {
  with_server(() => {
    sam = hire("sam", :sales)
    for reference in ["Mall", "Station"] { _ = scenes.add_order(sam, reference) }
    expect sam.post("/orders/1/cancel", "").text_at("status") == "canceled"
    expect sam.put("/orders/1/duty", taller).text_at("code") == "order_closed"
    expect sam.get("/orders?status=open").text_at("items.0.reference") == "Station"
    expect database_refuses("update sales_order set status = 'open' where id = 1")
  })
}

test "a retry doesn't enter an order twice, even if a reply is lost" {
  with_server(() => {
    sam = hire("sam", :sales).with_header("idempotency-key", "k")
    _ = simulate(only: [:lost_reply], () => scenes.add_order(sam, "Mall"))
    expect scenes.add_order(sam, "Mall").status() == 201
    expect sam.get("/orders").int_at("items.size") == 1
  })
}

test "only an approved order is completed, and its approval is then final" {
  with_samples(team => {
    expect team.sales.post("/orders/1/complete", "").text_at("code") == "not_approved"
    _ = approve_best(team.engineer)
    expect team.sales.post("/orders/1/complete", "").text_at("status") == "completed"
    expect team.sales.post("/orders/1/cancel", "").text_at("code") == "order_closed"
    expect team.engineer.delete("/orders/1/approval").text_at("code") == "order_closed"
    expect database_refuses("update approval set withdrawn_at = now()")
  })
}

test "an order isn't completed while its approval is being withdrawn" {
  with_samples(team => {
    _ = approve_best(team.engineer)
    statuses = simulate(
      only: [],
      () => tasks.all(
        () => team.sales.post("/orders/1/complete", "").status(),
        () => team.engineer.delete("/orders/1/approval").status(),
      ),
    )
    expect statuses == (200, 409) or statuses == (409, 204)
  })
}
