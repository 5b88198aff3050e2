test "any one entry is enough for the answers to count as begun" (given: Incident) {
  blank = Incident {}
  with_one_entry: List<Incident> = [
    Incident { sitting: Sitting { ..given.sitting, date: none } },
    Incident { is_sitting_checked: given.is_sitting_checked },
    Incident { policy: given.policy },
    Incident { pupils: given.pupils },
    Incident { interruptions: given.interruptions },
    Incident { nobody_left: given.nobody_left },
    Incident { discussed: given.discussed },
    Incident { nobody_stopped: given.nobody_stopped },
    Incident { nobody_handed_in: given.nobody_handed_in },
    Incident { now: given.now },
    Incident { remarks: given.remarks },
    Incident { unread: given.unread },
  ]

  for answers in with_one_entry { expect answers.is_begun() == (answers != blank) }

  // She didn't enter these herself.
  expect not Incident {
    sitting: Sitting { date: given.sitting.date },
    next_id: given.next_id,
  }.is_begun()
}
