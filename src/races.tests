// NOTES.md's rules 5 to 7 and 11, for an approval, a replacement or a completion that overlaps a
// change to something that it rests on. These try many orders of the server's tasks, and
// test/overtaken.py forces the worst one.
import tasks
import server/scenarios { Reply, TestClient }
import ./inputs { Brake, Coefficients, Gearbox, Motor }
import ./samples { brake, gearbox, motor }
import ./scenes {
  Team, approve_best, best_selection, conflict_of, hire, replace_approval, revise_coefficients,
  revise_part, with_samples,
}

with scenarios

table Change          | refusal: Str {
  revise_motor        | "stale_selection"
  revise_gearbox      | "stale_selection"
  revise_brake        | "stale_selection"
  discontinue_motor   | "part_discontinued"
  discontinue_gearbox | "part_discontinued"
  discontinue_brake   | "part_discontinued"
  new_coefficients    | "stale_selection"
  cancel_order        | "order_closed"
}

// After any of these, the sample combination may no longer be approved.
fn Change.make(self, team: Team, engineer: TestClient) -> Reply {
  match self {
    :revise_motor => revise_part(engineer, "M1", :motor(Motor { ..motor, torque_nm: 50 }), seen: 1)
    :revise_gearbox =>
      revise_part(engineer, "G1", :gearbox(Gearbox { ..gearbox, ratio: 50 }), seen: 1)
    :revise_brake => revise_part(engineer, "B1", :brake(Brake { ..brake, torque_nm: 160 }), seen: 1)
    :discontinue_motor => team.purchasing.post("/parts/M1/discontinue", "")
    :discontinue_gearbox => team.purchasing.post("/parts/G1/discontinue", "")
    :discontinue_brake => team.purchasing.post("/parts/B1/discontinue", "")
    :new_coefficients =>
      revise_coefficients(engineer, Coefficients { ..samples.coefficients, friction: 0.2 }, seen: 1)
    :cancel_order => team.sales.post("/orders/1/cancel", "")
  }
}

// It isn't enough that the two could have run in some order. Whoever made the change may look for
// approvals that it affects, and one mustn't turn up after that.
test "an approval is either there when a change is answered, or refused" {
  set_time_limit(5m)
  change = each(Change.all)
  with_samples(team => {
    (selection, colleague) = (best_selection(team.engineer), hire("ed", :engineer))
    (approval, was_there) = simulate(
      only: [],
      () => tasks.all(
        () => team.engineer.post("/orders/1/approval", selection),
        () => {
          _ = tasks.sleep(50ms)
          expect change.make(team, colleague).status() < 300
          team.purchasing.get("/orders/1/approval").status() == 200
        },
      ),
    )

    if was_there {
      expect approval.status() == 201
    } else {
      expect conflict_of(approval) == change.refusal
    }
  })
}

table Change.completion_refusal(self) -> Str? {
  :revise_motor or :revise_gearbox or :revise_brake or :new_coefficients => "approval_fails"
  :discontinue_motor or :discontinue_gearbox or :discontinue_brake => none
  :cancel_order => "order_closed"
}

test "an order that's still open when a change is answered is only completed if it passes" {
  set_time_limit(5m)
  change = each(Change.all)
  with_samples(team => {
    expect approve_best(team.engineer).status() == 201
    (completion, was_completed) = simulate(
      only: [],
      () => tasks.all(
        () => team.sales.post("/orders/1/complete", ""),
        () => {
          _ = tasks.sleep(50ms)
          answer = change.make(team, team.engineer)
          was_completed = team.purchasing.get("/orders/1").text_at("status") == "completed"
          expect (answer.status() < 300) == not (change is :cancel_order and was_completed)
          was_completed
        },
      ),
    )

    if not was_completed and change.completion_refusal() is some(code) {
      expect conflict_of(completion) == code
    } else {
      expect completion.status() == 200
    }
  })
}

test "of two engineers who replace the same approval one succeeds, and it's never seen unapproved" {
  set_time_limit(5m)
  with_samples(team => {
    (selection, colleague) = (best_selection(team.engineer), hire("ed", :engineer))
    expect approve_best(team.engineer).status() == 201
    (eves, eds, looks) = simulate(
      only: [],
      () => tasks.all(
        () => replace_approval(team.engineer, 1, selection),
        () => replace_approval(colleague, 1, selection),
        () => List.filled_by(3, _ => team.sales.get("/orders/1/approval").status()),
      ),
    )

    (winner, loser) = if eves.status() == 201 { (eves, eds) } else { (eds, eves) }
    expect winner.status() == 201 and conflict_of(loser) == "approval_changed"
    expect looks == [200, 200, 200]

    history = team.sales.get("/orders/1/approvals")
    expect history.int_at("items.size") == 2 and history.json_at("items.1") == winner.body
    expect history.int_at("items.0.withdrawn_by") == winner.int_at("approved_by")
  })
}

test "of a withdrawal and a replacement of the same approval, just one is saved" {
  set_time_limit(5m)
  with_samples(team => {
    (selection, colleague) = (best_selection(team.engineer), hire("ed", :engineer))
    expect approve_best(team.engineer).status() == 201
    (replacement, withdrawal) = simulate(
      only: [],
      () => tasks.all(
        () => replace_approval(team.engineer, 1, selection),
        () => colleague.delete("/orders/1/approval?seen=1"),
      ),
    )

    in_force = team.sales.get("/orders/1/approval")
    if replacement.status() == 201 {
      expect conflict_of(withdrawal) == "approval_changed" and in_force.body == replacement.body
    } else {
      expect conflict_of(replacement) == "not_approved"
      expect withdrawal.status() == 204 and in_force.status() == 404
    }
  })
}

test "a completion isn't refused for a replacement that overlaps it, and is then final" {
  set_time_limit(5m)
  with_samples(team => {
    selection = best_selection(team.engineer)
    expect approve_best(team.engineer).status() == 201
    (replacement, completed_on) = simulate(
      only: [],
      () => tasks.all(
        () => replace_approval(team.engineer, 1, selection),
        () => {
          expect team.sales.post("/orders/1/complete", "").status() == 200
          team.sales.get("/orders/1/approval").body
        },
      ),
    )

    expect team.sales.get("/orders/1/approval").body == completed_on
    expect replacement.body == completed_on or conflict_of(replacement) == "order_closed"
  })
}

// ## Removing a part (rules 4, 5, 10 and 11)

test "of an approval and the removal of one of its parts, just one is taken" {
  set_time_limit(5m)
  with_samples(team => {
    (selection, colleague) = (best_selection(team.engineer), hire("ed", :engineer))
    (approval, removal) = simulate(
      only: [],
      () => tasks.all(
        () => team.engineer.post("/orders/1/approval", selection),
        () => colleague.delete("/parts/B1?seen=1"),
      ),
    )

    if removal.status() == 204 {
      expect approval.text_at("code") == "unknown_part"
      expect team.sales.get("/orders/1/approvals").int_at("items.size") == 0
    } else {
      expect approval.status() == 201 and conflict_of(removal) == "part_approved"
      expect team.sales.post("/orders/1/complete", "").status() == 200
    }
  })
}

test "of a revision and a removal just one is saved, and a new part keeps nothing of a removed one" {
  set_time_limit(5m)
  with_samples(team => {
    eve = team.engineer
    (removal, revision, addition) = simulate(
      only: [],
      () => tasks.all(
        () => eve.delete("/parts/B1?seen=1"),
        () => revise_part(eve, "B1", :brake(brake), seen: 1),
        () => scenes.add_part(eve, "B1", :motor(motor)),
      ),
    )

    history = eve.get("/parts/B1/revisions")
    if revision.status() == 201 {
      expect conflict_of(removal) == "stale_revision"
      expect conflict_of(addition) == "number_taken"
      expect history.int_at("items.size") == 2 and history.json_at("items.1") == revision.body
      return
    }

    expect removal.status() == 204
    expect revision.status() == 404 or conflict_of(revision) == "stale_revision"
    if addition.status() == 201 {
      expect history.json_at("items") == "[{addition.body}]"
      expect addition.int_at("revision") == 2
    } else {
      expect conflict_of(addition) == "number_taken" and history.status() == 404
    }
  })
}
