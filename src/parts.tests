import tasks
import server/scenarios
import ./inputs { Brake, Motor }
import ./samples { brake, gearbox, motor }
import ./scenes {
  admin, conflict_of, database_refuses, hire, only_fresh_one, revise_part, with_mall_approved,
  with_server,
}

with scenarios

test "an engineer adds parts, and anyone on the staff can list them" {
  with_server(() => {
    (eve, sam) = (hire("eve", :engineer), hire("sam", :sales))
    expect scenes.add_part(eve, "M1", :motor(motor)).status() == 201
    expect scenes.add_part(eve, "G1", :gearbox(gearbox)).status() == 201
    expect scenes.add_part(eve, "B1", :brake(brake)).status() == 201

    expect sam.get("/parts").int_at("items.size") == 3
    expect sam.get("/parts?kind=gearbox").text_at("items.0.number") == "G1"
    expect sam.get("/parts/B1").json_at("rating")
      == `{"kind":"brake","torque_nm":105.0,"motor_mount":"B20"}`
    expect sam.get("/parts/B2").status() == 404
    expect sam.get("/parts/B2/revisions").status() == 404

    after = sam.get("/parts?limit=2").text_at("next")
    expect sam.get("/parts?after={after}").text_at("items.0.number") == "M1"
  })
}

test "nobody else adds or revises a part" {
  with_server(() => {
    _ = scenes.add_part(hire("eve", :engineer), "M1", :motor(motor))
    for other in [admin(), hire("sam", :sales), hire("pat", :purchasing)] {
      expect scenes.add_part(other, "M2", :motor(motor)).status() == 403
      expect revise_part(other, "M1", :motor(motor)).status() == 403
    }
  })
}

test "a part's number is its own, in any case" {
  with_server(() => {
    eve = hire("eve", :engineer)
    _ = scenes.add_part(eve, "M1", :motor(motor))
    expect conflict_of(scenes.add_part(eve, "M1", :brake(brake))) == "number_taken"
    expect conflict_of(scenes.add_part(eve, "m1", :motor(motor))) == "number_taken"
    for bad in ["", "M1 ", "M/1", ".."] {
      expect scenes.add_part(eve, bad, :motor(motor)).status() == 400
    }
  })
}

test "a rating has to be whole and in range" {
  with_server(() => {
    eve = hire("eve", :engineer)
    for rating in [
      `{"kind":"brake","torque_nm":0,"motor_mount":"B20"}`,
      `{"kind":"brake","torque_nm":105,"motor_mount":""}`,
      `{"kind":"brake","torque_nm":105,"motor_mount":"B\u0000"}`,
      `{"kind":"brake","torque_nm":105}`,
      `{"kind":"motor","torque_nm":105,"motor_mount":"B20"}`,
    ] {
      body = `{"number":"B1","name":"Brake","price":1,"rating":` + rating + "}"
      expect eve.post("/parts", body).status() == 400
    }

    expect eve.get("/parts").int_at("items.size") == 0
  })
}

test "a revision leaves the earlier ones as they were" {
  with_server(() => {
    eve = hire("eve", :engineer)
    first = scenes.add_part(eve, "M1", :motor(motor))
    expect revise_part(eve, "M1", :motor(Motor { ..motor, speed_rpm: 970 })).int_at("revision") == 2
    expect conflict_of(revise_part(eve, "M1", :brake(brake))) == "wrong_kind"
    expect revise_part(eve, "M2", :motor(motor)).status() == 404

    expect eve.get("/parts/M1").int_at("rating.speed_rpm") == 970
    expect eve.get("/parts").int_at("items.size") == 1
    expect eve.get("/parts/M1/revisions").json_at("items.0") == first.body
    expect database_refuses("update part_revision set price = 1")
    expect database_refuses("delete from part_revision where revision = 1")
  })
}

test "of eight revisions of a part that arrive together and follow the same one, just one is saved" {
  with_server(() => {
    eve = hire("eve", :engineer)
    _ = scenes.add_part(eve, "B1", :brake(brake))
    saved = only_fresh_one(
      tasks.map_index(8, i => revise_part(eve, "B1", :brake(brake), inputs.Price(i), seen: 1))
    )

    expect eve.get("/parts/B1/revisions").int_at("items.size") == 2
    expect eve.get("/parts/B1").body == saved.body
  })
}

test "purchasing or an engineer discontinues a part, and can bring it back" {
  with_server(() => {
    (eve, pat, sam) = (hire("eve", :engineer), hire("pat", :purchasing), hire("sam", :sales))
    _ = scenes.add_part(eve, "M1", :motor(motor))
    expect sam.post("/parts/M1/discontinue", "").status() == 403
    expect admin().post("/parts/M1/discontinue", "").status() == 403
    expect pat.post("/parts/M2/discontinue", "").status() == 404
    expect pat.post("/parts/M1/discontinue", "").status() == 200
    expect sam.get("/parts/M1").json_at("is_discontinued") == "true"

    expect sam.post("/parts/M1/reinstate", "").status() == 403
    expect admin().post("/parts/M1/reinstate", "").status() == 403
    expect eve.post("/parts/M1/reinstate", "").status() == 200
    expect sam.get("/parts/M1").json_at("is_discontinued") == "false"
  })
}

test "a discontinued part can be discontinued again or revised, and stays discontinued" {
  with_mall_approved(team => {
    for _ in 0..2 {
      expect team.purchasing.post("/parts/B2/discontinue", "").status() == 200
    }

    lighter = Brake { ..brake, torque_nm: 100 }
    expect revise_part(team.engineer, "B2", :brake(lighter), seen: 1).status() == 201

    history = team.sales.get("/parts/B2/revisions")
    expect history.int_at("items.size") == 2
    for i in 0..2 {
      expect history.json_at("items.{i}.is_discontinued") == "true"
    }

    expect team.sales.get("/orders/1/options").int_at("options.size") == 1
  })
}

test "only 200 parts of a kind are in production, even if several arrive together" {
  with_server(() => {
    eve = hire("eve", :engineer)
    _ = scenes.add_part(eve, "B1", :brake(brake))
    expect not database_refuses("""
      with added as (insert into part select 'B' || n, 1 from generate_series(2, 199) n returning number)
      insert into part_revision (number, revision, name, price, rating, made_by)
      select added.number, 1, name, price, rating, made_by from added, part_revision
      """)

    statuses = tasks.map_index(3, i => scenes.add_part(eve, "X{i}", :brake(brake)).status())
    expect statuses.sorted() == [201, 409, 409]
    expect scenes.add_part(eve, "M1", :motor(motor)).status() == 201
    expect eve.post("/parts/B1/reinstate", "").status() == 200  // It's in production already.

    _ = eve.post("/parts/B1/discontinue", "")
    expect scenes.add_part(eve, "Y", :brake(brake)).status() == 201
    expect conflict_of(eve.post("/parts/B1/reinstate", "")) == "catalog_full"
  })
}
