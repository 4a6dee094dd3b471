// Ways to post to a Reconciler that several files of tests share.

import ./changes { Change }
import ./limits { Demand }
import ./reconciler { Reconciler }

// Returns whether the group was posted. A single change takes the path that `calm.post` does.
pub fn offer<Id: Key + Copy + Owned, Value: Owned>(
  edit rows: Reconciler<Id, Value>,
  take group: List<Change<Id, Value>>,
  fits: fn(Demand) -> Bool,
) -> Bool {
  if group.size != 1 { return rows.post_group(group, fits) is none }

  match take group.remove(0) {
    :update(id, value) => rows.update(id, value, fits) is not :refused(_)
    other => rows.post_one(other, fits) is none
  }
}

pub fn demand_of<Id: Key + Copy + Owned, Value: Owned>(
  edit rows: Reconciler<Id, Value>,
  take group: List<Change<Id, Value>>,
) -> Demand {
  var asked = Demand {}
  _ = rows.post_group(group, demand => {
    asked = demand
    false
  })

  asked
}
