import ../share/terms { PlugLimit }
import ../share/wear { day }
import ./helpers { at }

fn limit_of(plug_limit: PlugLimit) -> Terms {
  Terms { shutdown: day("2028-01-01"), minimum: 0.7, plug_limit }
}

test "approved and plugged tubes share the limit, and a tube only counts once" {
  approved = Plug { stage: :approved, since: day("2027-01-01") }
  plugged = Plug { ..approved, stage: :plugged }
  var plan = Plan(limit_of(3))
  plan.mark([at(1, 1)], plugged)
  plan.mark([at(1, 2), at(1, 2)], approved)
  expect plan.mark([at(1, 3), at(1, 4)], approved) fails e
    and e.message == "That would make 4 plugged or approved, and the limit is 3."
  expect plan.room() == 1

  plan.mark([at(1, 2), at(1, 3)], plugged)
  expect plan.room() == 0
  expect plan.set_terms(limit_of(2)) fails e
    and e.message == "The limit can't be below the 3 already plugged or approved."
  plan.unmark(at(1, 1))
  plan.set_terms(limit_of(2))
}
