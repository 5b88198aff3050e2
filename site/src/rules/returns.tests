import json
import ./changes
import ./clock { at }
import ./edits
import ./example
import ./questions
import ./rooms { room_12_where }
import ./saves
import ./stops

const network = 101
const theo_and_zoe = 103

fn room_at(now: Minute?) -> Incident { Incident { ..example.room_12(), now } }

// Makes the change as the page does, and says No for those who are asked about. It gives them.
fn say_no(edit room: Incident, revision: Revision) -> ignorable List<Comeback> {
  room = saves.from_saved(json.encode(room)) else panic("what was saved can be read")
  revise(edit room, network, revision)
  question = changes.review(edit room) else return []
  :went_back(idle) = question else panic("the time wasn't moved")
  question.answer(edit room, true)
  idle
}

fn asked(take room: Incident, revision: Revision) -> List<Text> {
  say_no(edit room, revision).map(each => "{each.pupil.name} {clock.face(each.at)}")
}

fn back_at(minute: Minute) -> Revision { :time_wave(theo_and_zoe, :at(minute)) }

test "one minute of a makeup is enough to ask about" {
  expect asked(room_at(at(11, 28)), back_at(at(11, 27))) == ["Theo 11:27", "Zoe 11:27"]
  expect asked(room_at(at(11, 28)), back_at(at(11, 28))).is_empty()

  // They couldn't have worked through lunch.
  expect asked(room_at(at(11, 50)), back_at(at(11, 35))).is_empty()
}

test "a return that would use up the whole makeup is asked about" {
  expect asked(room_at(at(14, 30)), back_at(at(11, 20))) == ["Theo 11:20", "Zoe 11:20"]
}

test "nobody is asked about who is only waiting, or before there's a time now" {
  expect asked(room_at(at(11, 13)), back_at(at(11, 5))).is_empty()
  expect asked(room_at(none), back_at(at(11, 20))).is_empty()
}

test "a pupil whom something else keeps out loses nothing, and isn't asked about" {
  var room = room_at(at(11, 28))
  stops.record(edit room, [20], at(11, 15))
  expect asked(room, back_at(at(11, 20))) == ["Zoe 11:20"]
}

test "a first answer, or a corrected time, replaces no Still out" {
  var room = room_at(at(11, 28))
  expect asked(room, :time_the_rest(:at(at(10, 30)))).is_empty()
  room.interruptions[0].waves[1].back = :unanswered
  expect asked(room, back_at(at(11, 20))).is_empty()
}

test "a Still out that was taken back is forgotten once her return has come" {
  var room = room_at(at(11, 20))
  say_no(edit room, back_at(at(11, 22)))
  expect asked(room, back_at(at(11, 15))) == ["Theo 11:15", "Zoe 11:15"]
  room.now = at(11, 28)
  expect asked(room, back_at(at(11, 15))).is_empty()
}

type Late = Int where at(11, 14) <= it <= at(14, 30)
type Typed = Int where at(10, 15) <= it <= at(12, 30)

// One of the network's two waves, or a third that's empty.
type Place = Int where 0 <= it <= 2

type Entry = blank(Place) | time(Place, Typed) | move_theo(Place) | remove(Place)

test "after any entries, Theo has his 32 minutes for good if the answer was No" (
  entries: List<Entry>,
  now: Late,
) {
  var room = room_at(now)
  edits.add_wave(edit room, network)
  waves = room.interruptions[0].waves.map(wave => wave.id)
  theo = copy room.pupils[19]
  for entry in entries {
    revision: Revision = match entry {
      :blank(place) => :time_wave(waves[place], :unanswered)
      :time(place, minute) => :time_wave(waves[place], :at(minute))
      :move_theo(place) => :fill_wave(waves[place], [theo.id])
      :remove(place) => :remove_wave(waves[place])
    }

    idle = say_no(edit room, revision)

    // There's no plan, and no question, until another group's time has been corrected.
    if questions.has_impossible_time(room) { continue }

    // Anything after this would correct a time, and not replace Still out.
    if room.interruptions[0].return_of(theo.id) is :at(back) and at(10, 28) <= back <= now {
      until = if idle.any(each => each.pupil == theo) { clock.last_minute } else { now }
      decided = plan.story_of(room, theo, until).ruling
      expect decided.owed == 32 and decided.outcome is :makeup(_)
      return
    }
  }
}

test "a late pupil who was back in before her start is asked about, and stopped, at her start" {
  var room = Incident { ..room_12_where([("Theo", :late(at(10, 50)))]), now: at(12, 10) }
  expect asked(room, back_at(at(10, 45))) == ["Theo 10:50", "Zoe 10:45"]
  say_no(edit room, back_at(at(10, 45)))
  expect questions.open_steps(room).is_empty()
  expect plan.story_of(room, room.pupils[19], at(12, 10)).ruling.owed == 60
}

test "a return is asked about once her clock would have run, and at the time that she was back" {
  var room = room_at(at(11, 23))
  room.policy.minutes_to_settle = 3
  expect asked(room, back_at(at(11, 20))).is_empty()
  expect asked(room, back_at(at(11, 19))) == ["Theo 11:19", "Zoe 11:19"]
}

test "a return after the last bus is impossible, even once that time has come" {
  var room = room_at(at(15, 0))
  expect say_no(edit room, back_at(at(14, 50))).is_empty()
  expect asked(room, back_at(at(10, 50))) == ["Theo 10:50", "Zoe 10:50"]
}

test "a pupil with two returns that waited on a slip is asked about once, at the later" {
  var room = room_at(at(10, 55))
  room.interruptions[2].who = :only([20])
  room.interruptions[2].back = :still_out
  say_no(edit room, back_at(at(10, 15)))
  revise(edit room, 105, :time_the_rest(:at(at(10, 48))))
  expect asked(room, back_at(at(10, 45))) == ["Theo 10:48"]
}

type ToCome = Int where at(10, 56) <= it <= at(14, 45)
type Come = Int where at(10, 28) <= it <= at(10, 55)

// Where his return is first given.
type Screen = the_plan | its_question

test "wherever a return that hasn't come was given, No to its correction keeps a makeup" (
  screen: Screen,
  cause: interruption.Cause,
  is_with_zoe: Bool,
  wrong: ToCome,
  right: Come,
) {
  var room = example.room_12()
  theo = copy room.pupils[19]
  room.interruptions[0] = Interruption {
    id: network,
    cause,
    from: at(10, 28),
    who: :only(if is_with_zoe { [theo.id, 24] } else { [theo.id] }),
    back: :still_out,
  }

  match screen {
    :the_plan => record_back_in(edit room, theo.id, wrong)
    :its_question => revise(edit room, network, :time_the_rest(:at(wrong)))
  }

  expect changes.review(edit room) is none
  room.discussed = :only([theo.id])
  his = room.interruptions.first_where(each => each.who.has(theo.id)) else panic("he's left out")
  revise(edit room, his.id, match his.wave_of(theo.id) {
    some(wave) => :time_wave(wave.id, :at(right))
    none => :time_the_rest(:at(right))
  })

  if changes.review(edit room) is some(question) { question.answer(edit room, true) }
  expect plan.story_of(room, theo, at(10, 55)).ruling.owed == 32
}

test "bringing a pupil back ends only what still keeps her out" {
  var incident = Incident {
    pupils: [Pupil { id: 7, name: "Ada" }, Pupil { id: 8, name: "Ben" }],
    interruptions: [
      Interruption { id: 1, cause: :network, from: 600, who: :everyone, back: :at(605) },
      Interruption { id: 2, cause: :power, from: 610, who: :everyone, back: :still_out },
      Interruption { id: 3, cause: :device, from: 610, who: :only([7]), back: :still_out },
      Interruption { id: 4, cause: :device, from: 610, who: :only([8]), back: :still_out },
    ],
    next_id: 9,
  }

  record_back_in(edit incident, 7, 620)
  expect incident.interruptions.map(each => each.return_of(7))
    == [:at(605), :at(620), :at(620), :still_out]
  expect incident.interruptions[1].return_of(8) == :still_out
}

test "one of two pupils who left together comes back on a trip of her own" {
  var incident = Incident {}
  edits.add_pupils(edit incident, ["Ada", "Ben"])
  incident.interruptions = [
    Interruption {
      id: 9,
      cause: :left_with_adult,
      from: 610,
      who: :only([1, 2]),
      back: :still_out,
    },
  ]
  record_back_in(edit incident, 2, 620)
  expect incident.trips().map(trip => (trip.who, trip.from, trip.back))
    == [(:only([1]), 610, :still_out), (:only([2]), 610, :at(620))]
}

test "a pupil comes back from a trip even if it was saved with a wave that has her still out" {
  var incident = Incident {}
  edits.add_pupils(edit incident, ["Ada", "Ben"])
  incident.interruptions = [
    Interruption {
      id: 9,
      cause: :left_with_adult,
      from: 610,
      who: :only([1, 2]),
      back: :at(615),
      waves: [interruption.Wave { id: 10, pupils: [2], back: :still_out }],
    },
  ]
  record_back_in(edit incident, 2, 620)
  expect incident.trips().filter(trip => trip.who.has(2)).map(trip => trip.return_of(2))
    == [:at(620)]
}
