import ./changes { Change }
import ./clock { at }
import ./edits
import ./example
import ./questions
import ./rooms {
  back_in, caused_by, change_to, group_with, interrupt, named, only, room_12_where, save,
  small_class, stop,
}

const network = caused_by(example.room_12(), :network).id
const theo_and_zoe = group_with(example.room_12(), "Theo").id

fn room_at(now: Minute?) -> Incident { Incident { ..example.room_12(), now } }

// Says No for those who are asked about, and gives them.
fn say_no(edit room: Incident, revision: Revision) -> ignorable List<Comeback> {
  match save(edit room, :revision(network, revision)) {
    [] => []
    [:went_back(idle)] => idle
    else => panic("there's only one return to ask about, and the time wasn't moved")
  }
}

fn asked(take room: Incident, revision: Revision) -> List<Text> {
  say_no(edit room, revision).map(each => "{each.pupil.name} {clock.face(each.at)}")
}

fn back_at(minute: Minute) -> Revision { :time_wave(theo_and_zoe, :at(minute)) }

test "one minute of a makeup is enough to ask about" {
  expect asked(room_at(at(11, 28)), back_at(at(11, 27))) == ["Theo 11:27", "Zoe 11:27"]
  expect asked(room_at(at(11, 28)), back_at(at(11, 28))).is_empty()

  // They couldn't have worked through lunch.
  expect asked(room_at(at(11, 50)), back_at(at(11, 35))).is_empty()
}

test "a return that would use up the whole makeup is asked about" {
  expect asked(room_at(at(14, 30)), back_at(at(11, 20))) == ["Theo 11:20", "Zoe 11:20"]
}

test "nobody is asked about who is only waiting, or before there's a time now" {
  expect asked(room_at(at(11, 13)), back_at(at(11, 5))).is_empty()
  expect asked(room_at(none), back_at(at(11, 20))).is_empty()
}

test "a pupil whom something else keeps out loses nothing, and isn't asked about" {
  var room = room_at(at(11, 28))
  stop(edit room, ["Theo"], at(11, 15))
  expect asked(room, back_at(at(11, 20))) == ["Zoe 11:20"]
}

test "a first answer, or a corrected time, replaces no Still out" {
  var room = room_at(at(11, 28))
  expect asked(room, :time_the_rest(:at(at(10, 30)))).is_empty()
  group_with(edit room, "Theo").back = :unanswered
  expect asked(room, back_at(at(11, 20))).is_empty()
}

test "a Still out that was taken back is forgotten once her return has come" {
  var room = room_at(at(11, 20))
  say_no(edit room, back_at(at(11, 22)))
  expect asked(room, back_at(at(11, 15))) == ["Theo 11:15", "Zoe 11:15"]
  save(edit room, :time(at(11, 28)), reply: :worked)
  expect asked(room, back_at(at(11, 15))).is_empty()
}

type Late = Int where at(11, 14) <= it <= at(14, 30)
type Typed = Int where at(10, 15) <= it <= at(12, 30)

// One of the network's two waves, or a third that's empty.
type Place = Int where 0 <= it <= 2

type Entry = blank(Place) | time(Place, Typed) | move_theo(Place) | remove(Place)

test "after any entries, Theo has his 32 minutes for good if the answer was No" (
  entries: List<Entry>,
  now: Late,
) {
  var room = room_at(now)
  edits.add_wave(edit room, network)
  waves = caused_by(room, :network).waves.map(wave => wave.id)
  theo = copy named(room, "Theo")
  for entry in entries {
    revision: Revision = match entry {
      :blank(place) => :time_wave(waves[place], :unanswered)
      :time(place, minute) => :time_wave(waves[place], :at(minute))
      :move_theo(place) => :fill_wave(waves[place], [theo.id])
      :remove(place) => :remove_wave(waves[place])
    }

    idle = say_no(edit room, revision)

    // There's no plan, and no question, until another group's time has been corrected.
    if questions.has_impossible_time(room) { continue }

    // Anything after this would correct a time, and not replace Still out.
    if caused_by(room, :network).return_of(theo.id) is :at(back) and at(10, 28) <= back <= now {
      until = if idle.any(each => each.pupil == theo) { clock.last_minute } else { now }
      decided = plan.story_of(room, theo, until).ruling
      expect decided.owed == 32 and decided.outcome is :makeup(_)
      return
    }
  }
}

test "a late pupil who was back in before her start is asked about, and stopped, at her start" {
  var room = Incident { ..room_12_where([("Theo", :late(at(10, 50)))]), now: at(12, 10) }
  expect asked(room, back_at(at(10, 45))) == ["Theo 10:50", "Zoe 10:45"]
  say_no(edit room, back_at(at(10, 45)))
  expect questions.open_steps(room).is_empty()
  expect plan.story_of(room, named(room, "Theo"), at(12, 10)).ruling.owed == 60
}

test "a return is asked about once her clock would have run, and at the time that she was back" {
  var room = room_at(at(11, 23))
  room.policy.minutes_to_settle = 3
  expect asked(room, back_at(at(11, 20))).is_empty()
  expect asked(room, back_at(at(11, 19))) == ["Theo 11:19", "Zoe 11:19"]
}

test "a return after the last bus is impossible, even once that time has come" {
  var room = room_at(at(15, 0))
  expect say_no(edit room, back_at(at(14, 50))).is_empty()
  expect asked(room, back_at(at(10, 50))) == ["Theo 10:50", "Zoe 10:50"]
}

test "a pupil with two returns that waited on a slip is asked about once, at the later" {
  var room = room_at(at(10, 55))
  theo = only(room, ["Theo"])
  edit trip = caused_by(edit room, :left_alone)
  (trip.who, trip.back) = (theo, :still_out)
  his_return = Change.revision(trip.id, :time_the_rest(:at(at(10, 48))))
  say_no(edit room, back_at(at(10, 15)))
  save(edit room, his_return)
  expect asked(room, back_at(at(10, 45))) == ["Theo 10:48"]
}

type ToCome = Int where at(10, 56) <= it <= at(14, 45)
type Come = Int where at(10, 28) <= it <= at(10, 55)

// Where his return is first given.
type Screen = the_plan | its_question

test "wherever a return that hasn't come was given, No to its correction keeps a makeup" (
  screen: Screen,
  cause: interruption.Cause,
  is_with_zoe: Bool,
  wrong: ToCome,
  right: Come,
) {
  var room = example.room_12()
  theo = copy named(room, "Theo")
  who = only(room, if is_with_zoe { ["Theo", "Zoe"] } else { ["Theo"] })
  caused_by(edit room, :network) = Interruption {
    id: network,
    cause,
    from: at(10, 28),
    who,
    back: :still_out,
  }

  slip = match screen {
    :the_plan => change_to(room, (edit it) => back_in(edit it, "Theo", wrong))
    :its_question => Change.revision(network, :time_the_rest(:at(wrong)))
  }

  expect save(edit room, slip).is_empty()
  room.discussed = only(room, ["Theo"])
  his = copy (room.interruptions.first_where(each => each.who.has(theo.id))
    else panic("he's left out"))
  save(edit room, :revision(his.id, timing(his.wave_of(theo.id)?.id, :at(right))))
  expect plan.story_of(room, theo, at(10, 55)).ruling.owed == 32
}

fn returns_of(room: Incident, name: Str) -> List<Return> {
  room.interruptions.map(each => each.return_of(named(room, name).id))
}

test "bringing a pupil back ends only what still keeps her out" {
  var room = small_class()
  interrupt(edit room, :network, at(10, 0), :everyone, :at(at(10, 5)))
  interrupt(edit room, :power, at(10, 10), :everyone, :still_out)
  for name in ["Ada", "Ben"] {
    interrupt(edit room, :device, at(10, 10), only(room, [name]), :still_out)
  }

  back_in(edit room, "Ada", at(10, 20))
  expect returns_of(room, "Ada") == [:at(at(10, 5)), :at(at(10, 20)), :at(at(10, 20)), :still_out]
  expect caused_by(room, :power).is_still_out(named(room, "Ben").id)
}

fn ada_and_ben_on_a_trip(back: Return) -> Incident {
  var room = small_class()
  interrupt(edit room, :left_with_adult, at(10, 10), only(room, ["Ada", "Ben"]), back)
  room
}

test "one of two pupils who left together comes back on a trip of her own" {
  var room = ada_and_ben_on_a_trip(:still_out)
  back_in(edit room, "Ben", at(10, 20))
  expect room.trips().map(trip => (trip.who, trip.from, trip.back)) == [
    (only(room, ["Ada"]), at(10, 10), :still_out),
    (only(room, ["Ben"]), at(10, 10), :at(at(10, 20))),
  ]
}

test "a pupil comes back from a trip even if it was saved with a wave that has her still out" {
  var room = ada_and_ben_on_a_trip(:at(at(10, 15)))
  ben = named(room, "Ben").id
  wave = interruption.Wave { id: edits.new_id(edit room), pupils: [ben], back: :still_out }
  caused_by(edit room, :left_with_adult).waves.push(wave)
  back_in(edit room, "Ben", at(10, 20))
  expect room.trips().filter(trip => trip.who.has(ben)).map(trip => trip.return_of(ben))
    == [:at(at(10, 20))]
}
