// Takes random steps on the server and on a plain model of NOTES.md's rules 1 to 11, and compares
// the two after each step. The model has no formulas. It knows by heart which of its few ratings
// suit an order.
import json
import random { Rng }
import server/scenarios { Reply }
import ./inputs { Brake, Coefficients, Duty, Gearbox, Kind, Motor, Rating, TrafficFactors }
import ./samples { brake, gearbox, motor }
import ./scenes {
  Team, add_order, add_part, conflict_of, replace_approval, revision_body, with_samples,
}

with scenarios

// ## The model

// A light motor or gearbox can't take the margin for heavy traffic, and a misfit suits nothing.
type Grade = light | strong | misfit

data Part {
  number: Text,
  kind: Kind,
  revision: Int = 1,
  grade: Grade,
  price: Int = 100,
  is_discontinued: Bool = false,
  is_removed: Bool = false,
  predecessors: Int = 0,  // How many removed parts have had its number.
}

fn Part.is_offered(self) -> Bool { not @is_discontinued and not @is_removed }

fn Part.rating(self) -> Rating {
  match (@kind, @grade) {
    (:motor, :light) => :motor(motor)
    (:motor, :strong) => :motor(Motor { ..motor, torque_nm: 130 })
    (:motor, :misfit) => :motor(Motor { ..motor, gearbox_mount: "F300" })
    (:gearbox, :light) => :gearbox(Gearbox { ..gearbox, max_output_torque_nm: 6_000 })
    (:gearbox, :strong) => :gearbox(gearbox)
    (:gearbox, :misfit) => :gearbox(Gearbox { ..gearbox, ratio: 60 })
    (:brake, :light) => :brake(Brake { ..brake, torque_nm: 95 })
    (:brake, :strong) => :brake(brake)
    (:brake, :misfit) => :brake(Brake { ..brake, torque_nm: 160 })
  }
}

// A combination as an engineer checked it for an order, with the server's own figures.
data Checked {
  parts: List<Part>,
  order_id: Int,
  order_revision: Int,
  coefficients_revision: Int,
  selection: Text,
  figures: Text,
}

data Order {
  id: Int,
  revision: Int = 1,
  is_heavy: Bool = false,
  is_open: Bool = true,
  checked: Checked? = none,
  approved_parts: List<Text> = [],  // Empty unless an approval is in force.
  approved_price: Int = 0,
  ever_approved_parts: List<Text> = [],
  approval_ids: List<Int> = [],
  history: List<Text> = [],  // The grounds of each approval, as they were first sent.
}

fn Order.is_approved(self) -> Bool { not @approved_parts.is_empty() }

data Model { parts: List<Part>, orders: List<Order>, coefficients_revision: Int = 1 }

// Only the odd revisions give heavy traffic a larger margin.
fn Model.has_heavy_margin(self) -> Bool { @coefficients_revision % 2 == 1 }

fn Model.suits(self, order: Order, part: Part) -> Bool {
  match part.grade {
    :light => part.kind is :brake or not (order.is_heavy and @has_heavy_margin())
    :strong => true
    :misfit => false
  }
}

// In order of part number.
fn Model.combinations(self) -> List<List<Part>> {
  of_kind = Kind.all.map(kind => @parts.filter(part => part.kind == kind and part.is_offered()))
  var found = List<List<Part>>()
  for m in of_kind[0] {
    for g in of_kind[1] {
      for b in of_kind[2] { found.push([m, g, b]) }
    }
  }

  found
}

fn Model.options(self, order: Order) -> List<List<Part>> {
  @combinations()
    .filter(parts => parts.all(part => @suits(order, part)))
    .sorted_by(parts => price_of(parts))
}

fn price_of(parts: [Part]) -> Int { parts.sum(part => part.price) }

fn Model.needs(self, order: Order, number: Str) -> Bool {
  @options(order).all(parts => parts.any(part => part.number == number))
}

// The option that changes the fewest of the approved parts. The sort keeps ties as they rank.
fn Model.replacement_for(self, order: Order) -> List<Part>? {
  @options(order)
    .sorted_by(parts => parts.count(part => not order.approved_parts.has(part.number)))
    .first()
}

// The codes that an approval may be refused with. It has to be saved if there are none.
fn Model.objections(self, order: Order, checked: Checked) -> List<Str> {
  from constants

  now = @parts.filter(part => checked.parts.any(it => it.number == part.number))
  is_stale = order.revision != checked.order_revision
    or @coefficients_revision != checked.coefficients_revision
    or now.map(part => part.revision) != checked.parts.map(part => part.revision)
    or now.map(part => part.predecessors) != checked.parts.map(part => part.predecessors)

  var codes = List<Str>()
  if order.id != checked.order_id { codes.push("wrong_order") }
  if not order.is_open { codes.push("order_closed") }
  if order.is_approved() { codes.push("order_approved") }
  if now.any(part => part.is_discontinued) { codes.push("part_discontinued") }
  if now.any(part => part.is_removed) { codes.push("unknown_part") }
  if is_stale { codes.push("stale_selection") }
  if not now.all(part => @suits(order, part)) { codes.push("combination_fails") }
  codes
}

// The same for putting it in the place of the approval that has that id.
fn Model.objections_to_replacing(self, order: Order, replaces: Int, checked: Checked) -> List<Str> {
  from constants

  if not order.is_open { return ["order_closed"] }
  if not order.is_approved() { return ["not_approved"] }
  if order.approval_ids.last() != replaces { return ["approval_changed"] }
  @objections(order, checked).filter(code => code != "order_approved")
}

// The code that closing an order has to be refused with, if any.
fn Model.objection_to_closing(self, order: Order, verb: Str) -> Str? {
  if not order.is_open { return "order_closed" }
  if verb == "cancel" { return none }
  if not order.is_approved() { return "not_approved" }
  now = @parts.filter(part => order.approved_parts.has(part.number))
  if now.all(part => @suits(order, part)) { none } else { "approval_fails" }
}

fn Model.is_failing(self, order: Order) -> Bool {
  @objection_to_closing(order, "complete") == "approval_fails"
}

fn Model.effects_since(self, before: Model, order: Order) -> List<Text> {
  if not order.is_open { return [] }
  of_approval: List<Text> = match (before.is_failing(order), @is_failing(order)) {
    (false, true) => ["approval_breaks"]
    (true, false) => ["approval_recovers"]
    else => []
  }

  match (before.options(order).size, @options(order).size) {
    (0, 0) => of_approval
    (_, 0) => of_approval + ["loses_last_option"]
    (0, _) => of_approval + ["gains_first_option"]
    else => of_approval
  }
}

// ## Steps

// A step is for one of the last two orders, so that closed ones get some too.
fn Model.step(edit self, team: Team, edit rng: Rng) {
  order = @orders.size - 1 - rng.below(2)
  match rng.below(25) {
    0..=1 => @change_something(team, order, edit rng)
    2..=3 => @bring_back(team, rng.below(@parts.size), edit rng)
    4 => @approve(team, order, order)
    5..=10 => {
      @look(team, order, edit rng)
      if rng.below(2) == 0 { @change_something(team, order, edit rng) }
      @approve(team, order, order)
    }
    11..=13 => @withdraw(team, order)
    14 => @close(team, order, "complete")
    15 => @close(team, order, "cancel")
    16..=17 => {
      @change_something(team, order, edit rng)
      @close(team, order, "complete")
    }
    18..=21 => {
      @look(team, order, edit rng)
      if rng.below(3) == 0 { @change_something(team, order, edit rng) }
      @replace(team, order, edit rng)
    }
    else => {
      other = if order == @orders.size - 1 { order - 1 } else { order + 1 }
      @look(team, other, edit rng)
      @approve(team, order, other)
    }
  }
}

fn Model.change_something(edit self, team: Team, order: Int, edit rng: Rng) {
  part = rng.below(@parts.size)
  match rng.below(9) {
    0..=2 => @revise(
      team,
      part,
      [Grade.light, :light, :strong, :strong, :misfit][rng.below(5)],
      100 + rng.below(2),
    )
    3..=4 => @set_discontinued(team, part, true)
    5 => @change_coefficients(team)
    6 => @switch_traffic(team, order)
    else => {
      @remove(team, part)
      if @parts[part].is_removed and rng.below(3) > 0 { @bring_back(team, part, edit rng) }
    }
  }
}

fn Model.revise(edit self, team: Team, at: Int, grade: Grade, price: Int) {
  seen = @parts[at].revision
  part = Part { ..@parts[at], revision: seen + 1, grade, price }
  body = revision_body(part.number, part.rating(), inputs.Price(price))
  if part.is_removed {
    for path in ["revisions/preview", "revisions"] {
      expect team.engineer.post("/parts/{part.number}/{path}?seen={seen}", body).status() == 404
    }

    return
  }

  before = copy self
  @parts[at] = part
  @preview_and_save(team, before, "/parts/{part.number}/revisions", seen, body)
}

fn Model.set_discontinued(edit self, team: Team, at: Int, is_discontinued: Bool) {
  verb = if is_discontinued { "discontinue" } else { "reinstate" }
  status = team.purchasing.post("/parts/{@parts[at].number}/{verb}", "").status()
  expect status == if @parts[at].is_removed { 404 } else { 200 }
  if status == 200 { @parts[at].is_discontinued = is_discontinued }
}

fn Model.remove(edit self, team: Team, at: Int) {
  part = @parts[at]
  is_kept = @orders.any(order => order.ever_approved_parts.has(part.number))
  status = team.engineer.delete("/parts/{part.number}?seen={part.revision}").status()
  expect status == if part.is_removed { 404 } else if is_kept { 409 } else { 204 }
  if status == 204 {
    @parts[at] = Part { ..part, is_removed: true, is_discontinued: false }
  }
}

// Reinstates a part. If it was removed, a new one then takes its number.
fn Model.bring_back(edit self, team: Team, at: Int, edit rng: Rng) {
  @set_discontinued(team, at, false)
  removed = copy @parts[at]
  if not removed.is_removed { return }

  part = Part {
    number: removed.number,
    kind: removed.kind,
    revision: removed.revision + 1,
    grade: [Grade.light, :strong][rng.below(2)],
    predecessors: removed.predecessors + 1,
  }

  added = add_part(team.engineer, part.number, part.rating())
  expect team.sales.get("/parts/{part.number}/revisions").json_at("items") == "[{added.body}]"
  @parts[at] = part
}

fn Model.change_coefficients(edit self, team: Team) {
  before = copy self
  @coefficients_revision += 1
  traffic_factors = TrafficFactors {
    light: 1,
    medium: 1.2,
    heavy: if @has_heavy_margin() { 1.5 } else { 1.2 },
  }

  body = json.encode(Coefficients { ..samples.coefficients, traffic_factors })
  @preview_and_save(team, before, "/coefficients/revisions", before.coefficients_revision, body)
}

// The model has made the revision already, so the preview has to tell how it differs from before.
fn Model.preview_and_save(self, team: Team, before: Model, path: Str, seen: Int, body: Str) {
  affected = @orders.filter(order => not @effects_since(before, order).is_empty())
  preview = team.engineer.post("{path}/preview?seen={seen}", body)
  expect lines_of(preview, "items", ["order_id", "effects"])
    == affected.map(order => "{order.id} {json.encode(@effects_since(before, order))}")
  expect team.engineer.post("{path}?seen={seen}", body).status() == 201

  failing = lines_of(team.sales.get("/reports/failing-approvals"), "items", ["order_id", "faults"])
  for i, order in affected {
    faults = preview.json_at("items.{i}.faults")
    expect if @is_failing(order) { failing.has("{order.id} {faults}") } else { faults == "[]" }
  }
}

fn Model.switch_traffic(edit self, team: Team, at: Int) {
  edit order = @orders[at]
  duty = Duty { ..samples.duty, traffic: if order.is_heavy { :medium } else { :heavy } }
  status = team.sales.put("/orders/{order.id}/duty", json.encode(duty)).status()
  expect status == if order.is_open and not order.is_approved() { 200 } else { 409 }
  if status == 200 {
    (order.is_heavy, order.revision) = (not order.is_heavy, order.revision + 1)
  }
}

// The engineer checks any combination, whether or not it passes.
fn Model.look(edit self, team: Team, at: Int, edit rng: Rng) {
  combinations = @combinations()
  parts = rng.choice(combinations) else return
  verdict = check(team, @orders[at], parts)
  expect (verdict.int_at("faults.size") == 0) == parts.all(part => @suits(@orders[at], part))
  @orders[at].checked = Checked {
    parts,
    order_id: @orders[at].id,
    order_revision: @orders[at].revision,
    coefficients_revision: @coefficients_revision,
    selection: verdict.json_at("selection"),
    figures: verdict.json_at("figures"),
  }
}

fn check(team: Team, order: Order, parts: [Part]) -> Reply {
  query = parts.map(part => "{part.kind}={part.number}").join("&")
  team.engineer.get("/orders/{order.id}/check?{query}")
}

// Sends one order the selection that was last checked for `checked_at`, which may be another.
fn Model.approve(edit self, team: Team, at: Int, checked_at: Int) {
  checked = copy @orders[checked_at].checked else return
  objections = @objections(@orders[at], checked)
  reply = team.engineer.post("/orders/{@orders[at].id}/approval", checked.selection)
  @orders[at].expect_approved_unless(objections, checked, reply)
}

// It mostly names the order's latest approval, and otherwise the one that was made before that.
fn Model.replace(edit self, team: Team, at: Int, edit rng: Rng) {
  checked = copy @orders[at].checked else return
  replaces = (@orders[at].approval_ids.last() else 1) - if rng.below(5) == 0 { 1 } else { 0 }
  objections = @objections_to_replacing(@orders[at], replaces, checked)
  reply = replace_approval(team.engineer, replaces, checked.selection, @orders[at].id)
  @orders[at].expect_approved_unless(objections, checked, reply)
}

fn Order.expect_approved_unless(edit self, objections: [Str], checked: Checked, reply: Reply) {
  if not objections.is_empty() {
    code = reply.text_at("code")
    expect objections.has(code) and reply.status() == if code == "unknown_part" { 400 } else { 409 }
    return
  }

  expect reply.status() == 201 and reply.json_at("grounds.figures") == checked.figures
  expect reply.json_at("grounds.price") == "{price_of(checked.parts)}.00"
  expect reply.int_at("grounds.order_revision") == @revision
  for part in checked.parts {
    expect reply.text_at("grounds.{part.kind}_number") == part.number
    expect reply.int_at("grounds.{part.kind}_revision") == part.revision
  }

  @approved_parts = checked.parts.map(part => part.number)
  @ever_approved_parts.extend(@approved_parts)
  @approved_price = price_of(checked.parts)
  @approval_ids.push(reply.int_at("id"))
  @history.push(reply.json_at("grounds"))
}

fn Model.withdraw(edit self, team: Team, at: Int) {
  edit order = @orders[at]
  seen = order.approval_ids.last() else 1
  status = team.engineer.delete("/orders/{order.id}/approval?seen={seen}").status()
  expect status == if not order.is_open { 409 } else if order.is_approved() { 204 } else { 404 }
  if status == 204 { order.approved_parts = [] }
}

// A new order takes a closed one's place.
fn Model.close(edit self, team: Team, at: Int, verb: Str) {
  reply = team.sales.post("/orders/{@orders[at].id}/{verb}", "")
  if @objection_to_closing(@orders[at], verb) is some(code) {
    expect conflict_of(reply) == code
    return
  }

  expect reply.status() == 200
  @orders[at].is_open = false
  @orders.push(Order { id: add_order(team.sales, "Order {@orders.size}").int_at("id") })
}

// ## Late requests

// Sends a write that was meant for some other state. The model stays as it is, so the server has to
// as well.
fn Model.send_late(self, team: Team, edit rng: Rng) {
  part = @parts[rng.below(@parts.size)]
  order = @orders[@orders.size - 1 - rng.below(2)]
  match rng.below(4) {
    0 => revise_late(team, part, other_than(part.revision, edit rng))
    1 => remove_late(team, part, other_than(part.revision, edit rng))
    2 => withdraw_late(team, order, other_than(order.approval_ids.last() else 0, edit rng))
    else => change_coefficients_late(team, other_than(@coefficients_revision, edit rng))
  }
}

// Any number that came before, or the next.
fn other_than(current: Int, edit rng: Rng) -> Int {
  drawn = rng.below(current + 1)
  if drawn == current { current + 1 } else { drawn }
}

fn Part.expect_too_late(self, reply: Reply) {
  expect if @is_removed { reply.status() == 404 } else { conflict_of(reply) == "stale_revision" }
}

fn revise_late(team: Team, part: Part, seen: Int) {
  body = revision_body(part.number, part.rating())
  for path in ["revisions", "revisions/preview"] {
    part.expect_too_late(team.engineer.post("/parts/{part.number}/{path}?seen={seen}", body))
  }
}

fn remove_late(team: Team, part: Part, seen: Int) {
  part.expect_too_late(team.engineer.delete("/parts/{part.number}?seen={seen}"))
}

// It may name one of the order's earlier approvals, or another order's.
fn withdraw_late(team: Team, order: Order, seen: Int) {
  reply = team.engineer.delete("/orders/{order.id}/approval?seen={seen}")
  expect match (order.is_open, order.is_approved()) {
    (false, _) => conflict_of(reply) == "order_closed"
    (true, false) => reply.status() == 404
    (true, true) => conflict_of(reply) == "approval_changed"
  }
}

fn change_coefficients_late(team: Team, seen: Int) {
  body = json.encode(samples.coefficients)
  for path in ["revisions", "revisions/preview"] {
    reply = team.engineer.post("/coefficients/{path}?seen={seen}", body)
    expect conflict_of(reply) == "stale_revision"
  }
}

// ## Comparing

// Joins the given fields of each item in a reply's list.
fn lines_of(reply: Reply, list: Str, fields: [Str]) -> List<Text> {
  List.filled_by(reply.int_at("{list}.size"), i => {
    fields.map(field => reply.json_at("{list}.{i}.{field}")).join(" ")
  })
}

fn Model.compare_order(self, team: Team, order: Order) {
  ranking = team.sales.get("/orders/{order.id}/options")
  expect lines_of(ranking, "options", [
    "selection.motor", "selection.gearbox", "selection.brake", "price",
  ])
    == @options(order).map(parts => {
      named = parts.map(
        it => json.object().put("number", it.number).put("revision", it.revision).finish()
      )
      "{named.join(" ")} {price_of(parts)}.00"
    })

  history = team.sales.get("/orders/{order.id}/approvals")
  expect lines_of(history, "items", ["grounds"]) == order.history

  in_force = team.sales.get("/orders/{order.id}/approval")
  expect in_force.status() == if order.is_approved() { 200 } else { 404 }
  if order.is_approved() { expect in_force.json_at("grounds") == order.history.last() }
}

fn Model.compare_reports(self, team: Team, number: Str) {
  var dependences = List<Text>(), impacts = List<Text>()
  for order in @orders.filter(order => order.is_open) {
    has_option = not @options(order).is_empty()
    sole = @parts.map(part => part.number).filter(it => has_option and @needs(order, it))
    if not has_option or not sole.is_empty() {
      dependences.push("{order.id} {has_option} {json.encode(sole)}")
    }

    is_in_approval = order.approved_parts.has(number)
    effect = if not has_option {
      "already_without_option"
    } else if @needs(order, number) {
      "loses_last_option"
    } else if is_in_approval {
      "needs_new_approval"
    } else {
      continue
    }

    impacts.push("{order.id} \"{effect}\" {is_in_approval}")
  }

  report = team.purchasing.get("/reports/sole-parts")
  expect lines_of(report, "items", ["order_id", "has_option", "sole_parts"]) == dependences
  what_if = team.purchasing.get("/reports/discontinuation?part={number}")
  if @parts.any(part => part.number == number and part.is_removed) {
    expect what_if.status() == 404
  } else {
    expect lines_of(what_if, "items", ["order_id", "effect", "is_in_approval"]) == impacts
  }
}

fn Model.compare_parts(self, team: Team) {
  left = @parts.filter(part => not part.is_removed).sorted_by(part => part.number[..])
  expect lines_of(team.sales.get("/parts"), "items", [
    "number", "revision", "price", "is_discontinued",
  ]) == left.map(it => "\"{it.number}\" {it.revision} {it.price}.00 {it.is_discontinued}")
}

fn Model.compare_failing_approvals(self, team: Team) {
  failing = @orders.filter(order => @is_failing(order))
  report = team.sales.get("/reports/failing-approvals")
  expect lines_of(report, "items", ["order_id", "approval_id"])
    == failing.map(order => "{order.id} {order.approval_ids[order.approval_ids.size - 1]}")

  for i, order in failing {
    (replacement, price_change) = match @replacement_for(order) {
      none => ("null", "null")
      some(parts) => (check(team, order, parts).body, "{price_of(parts) - order.approved_price}.00")
    }

    expect report.json_at("items.{i}.replacement") == replacement
    expect report.json_at("items.{i}.price_change") == price_change
  }
}

// Adds a second part of each kind, and a second order, to the samples.
fn start_model(team: Team) -> Model {
  parts: List<Part> = [
    Part { number: "M1", kind: :motor, grade: :light },
    Part { number: "M2", kind: :motor, grade: :strong },
    Part { number: "G1", kind: :gearbox, grade: :strong },
    Part { number: "G2", kind: :gearbox, grade: :light },
    Part { number: "B1", kind: :brake, grade: :strong },
    Part { number: "B2", kind: :brake, grade: :light },
  ]
  for part in parts.filter(part => part.number.ends_with("2")) {
    expect add_part(team.engineer, part.number, part.rating()).status() == 201
  }

  Model {
    parts,
    orders: [Order { id: 1 }, Order { id: add_order(team.sales, "Station").int_at("id") }],
  }
}

// A run takes about two seconds on Postgres.
type Seed = u64 where it < 32

test "the server agrees with a plain model" (seed: Seed) {
  set_time_limit(5m)
  with_samples(team => {
    var model = start_model(team), rng = random.new(seed)
    for _ in 0..145 {
      model.step(team, edit rng)
      if rng.below(3) == 0 { model.send_late(team, edit rng) }
      for order in model.orders.last_items(2) { model.compare_order(team, order) }
      model.compare_reports(team, model.parts[rng.below(model.parts.size)].number)
      model.compare_failing_approvals(team)
      model.compare_parts(team)
    }

    for order in model.orders { model.compare_order(team, order) }
  })
}
