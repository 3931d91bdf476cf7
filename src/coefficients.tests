import tasks
import server/scenarios
import ./samples
import ./scenes { admin, database_refuses, hire, only_fresh_one, with_server }

with scenarios

const sample: Text = json.encode(samples.coefficients)

test "an engineer revises the coefficients, and the old ones stay" {
  with_server(() => {
    (eve, sam) = (hire("eve", :engineer), hire("sam", :sales))
    expect sam.get("/coefficients").status() == 404
    expect eve.post("/coefficients/revisions?seen=0", sample).int_at("revision") == 1
    expect eve.post("/coefficients/revisions?seen=1", sample.replace("600", "700"))
        .int_at("revision")
      == 2

    expect sam.get("/coefficients").int_at("coefficients.passengers_kg_per_m2") == 700
    expect sam.get("/coefficients/revisions").json_at("items.0.coefficients") == sample
    expect database_refuses("update coefficient_revision set made_by = 1")
    expect database_refuses("delete from coefficient_revision")
    expect not database_refuses("update account set name = 'renamed'")
  })
}

test "nobody else revises them" {
  with_server(() => {
    for other in [admin(), hire("sam", :sales), hire("pat", :purchasing)] {
      expect other.post("/coefficients/revisions?seen=0", sample).status() == 403
    }
  })
}

test "coefficients that make no sense are refused" {
  with_server(() => {
    eve = hire("eve", :engineer)
    for (good, bad) in [
      (`"sprocket_radius_m":0.350`, `"sprocket_radius_m":350`),
      (`"friction":0.020`, `"friction":0.501`),
      (`"friction":0.020`, `"friction":0.0201`),
      (`"medium":1.20`, `"medium":0.99`),
      (`"min_m":0.200`, `"min_m":1.001`),
      (`"up_to_speed_m_s":0.650`, `"up_to_speed_m_s":0.5`),
      (`"up_to_speed_m_s":0.650`, `"up_to_speed_m_s":0.8`),
    ] {
      expect eve.post("/coefficients/revisions?seen=0", sample.replace(good, bad)).status() == 400
    }
  })
}

test "of eight revisions that arrive together and follow the same one, just one is saved" {
  seen = each(0, 1)
  with_server(() => {
    eve = hire("eve", :engineer)
    if seen == 1 { _ = eve.post("/coefficients/revisions?seen=0", sample) }
    saved = only_fresh_one(tasks.map_index(8, i => {
      eve.post("/coefficients/revisions?seen={seen}", sample.replace("600", "70{i}"))
    }))

    expect eve.get("/coefficients/revisions").int_at("items.size") == seen + 1
    expect eve.get("/coefficients").body == saved.body
  })
}
