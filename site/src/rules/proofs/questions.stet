// How the questions between them cover `is_complete`.
part of questions

// The part of it that one question is about.
spec fn is_settled(incident: Incident, step: Step) -> Bool {
  all = incident.interruptions
  match step {
    :sitting => is_sitting_possible(incident)
    :pupils => is_anyone_present(incident)
      and are_pupils_possible(incident.pupils, incident.sitting.start)
      and are_starts_possible(incident)
    :what => (any each in all { not each.cause.is_trip() }) and every each in all {
      each.cause.is_trip() or each.cause == :stopped or began_in_the_test(incident, each)
    }
    :who => every each in all {
      each.cause.is_trip() or each.cause == :stopped or names_someone(incident, each.who)
    }
    :back => every each in all { each.cause.is_trip() or are_returns_possible(incident, each) }
    :left => (incident.nobody_left or any each in all { each.cause.is_trip() })
      and every each in all {
        not each.cause.is_trip()
          or (began_in_the_test(incident, each)
            and names_someone(incident, each.who)
            and are_returns_possible(incident, each)
            and were_all_there(incident, each))
      }
    :talk => names_nobody_absent(incident, incident.discussed)
      and (incident.discussed is :nobody | :everyone or names_someone(incident, incident.discussed))
    :stopped => (incident.nobody_stopped or any each in all { each.cause == :stopped })
      and every each in all {
        each.cause != :stopped
          or (began_in_the_test(incident, each)
            and names_someone(incident, each.who)
            and were_all_there(incident, each))
      }
    :handed_in => are_hand_ins_possible(incident)
    :now => incident.now is some(now)
      and is_nobody_ahead_of(incident, now)
      and every each in all { (each.from else 0) <= now }
  }
}

spec fn began_in_the_test(incident: Incident, interruption: Interruption) -> Bool {
  interruption.from is some(from) and incident.sitting.start <= from
}
