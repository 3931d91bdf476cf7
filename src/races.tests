// Rules 6, 9 and 10, for an approval or a completion that overlaps a change to something that it
// rests on. These try many orders of the server's tasks, and test/overtaken.py forces the worst
// one.
import tasks
import server/scenarios { Reply, TestClient }
import ./inputs { Brake, Coefficients, Gearbox, Motor }
import ./samples { brake, gearbox, motor }
import ./scenes {
  Team, approve_best, best_selection, hire, revise_coefficients, revise_part, with_samples,
}

with scenarios

table Change          | refusal: Str {
  revise_motor        | "stale_selection"
  revise_gearbox      | "stale_selection"
  revise_brake        | "stale_selection"
  discontinue_motor   | "part_discontinued"
  discontinue_gearbox | "part_discontinued"
  discontinue_brake   | "part_discontinued"
  new_coefficients    | "stale_selection"
  cancel_order        | "order_closed"
}

// After any of these, the sample combination may no longer be approved.
fn Change.make(self, team: Team, engineer: TestClient) -> Reply {
  match self {
    :revise_motor => revise_part(engineer, "M1", :motor(Motor { ..motor, torque_nm: 50 }))
    :revise_gearbox => revise_part(engineer, "G1", :gearbox(Gearbox { ..gearbox, ratio: 50 }))
    :revise_brake => revise_part(engineer, "B1", :brake(Brake { ..brake, torque_nm: 160 }))
    :discontinue_motor => team.purchasing.post("/parts/M1/discontinue", "")
    :discontinue_gearbox => team.purchasing.post("/parts/G1/discontinue", "")
    :discontinue_brake => team.purchasing.post("/parts/B1/discontinue", "")
    :new_coefficients =>
      revise_coefficients(engineer, Coefficients { ..samples.coefficients, friction: 0.2 })
    :cancel_order => team.sales.post("/orders/1/cancel", "")
  }
}

// It isn't enough that the two could have run in some order. Whoever made the change may look for
// approvals that it affects, and one mustn't turn up after that.
test "an approval is either there when a change is answered, or refused" {
  set_time_limit(5m)
  change = each(Change.all)
  with_samples(team => {
    (seen, colleague) = (best_selection(team.engineer), hire("ed", :engineer))
    (approval, was_there) = simulate(
      only: [],
      () => tasks.all(
        () => team.engineer.post("/orders/1/approval", seen),
        () => {
          _ = tasks.sleep(50ms)
          expect change.make(team, colleague).status() < 300
          team.purchasing.get("/orders/1/approval").status() == 200
        },
      ),
    )

    if was_there {
      expect approval.status() == 201
    } else {
      expect approval.status() == 409 and approval.text_at("code") == change.refusal
    }
  })
}

table Change.completion_refusal(self) -> Str? {
  :revise_motor or :revise_gearbox or :revise_brake or :new_coefficients => "approval_fails"
  :discontinue_motor or :discontinue_gearbox or :discontinue_brake => none
  :cancel_order => "order_closed"
}

test "an order that's still open when a change is answered is only completed if it passes" {
  set_time_limit(5m)
  change = each(Change.all)
  with_samples(team => {
    expect approve_best(team.engineer).status() == 201
    (completion, was_completed) = simulate(
      only: [],
      () => tasks.all(
        () => team.sales.post("/orders/1/complete", ""),
        () => {
          _ = tasks.sleep(50ms)
          answer = change.make(team, team.engineer)
          was_completed = team.purchasing.get("/orders/1").text_at("status") == "completed"
          expect (answer.status() < 300) == not (change is :cancel_order and was_completed)
          was_completed
        },
      ),
    )

    if not was_completed and change.completion_refusal() is some(code) {
      expect completion.status() == 409 and completion.text_at("code") == code
    } else {
      expect completion.status() == 200
    }
  })
}
