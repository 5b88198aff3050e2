import ./returns
import ./rooms { back_in, caused_by, interrupt, named, only, stop }
import ./stops

test "a new pupil doesn't inherit the answers of one who was removed" {
  var incident = Incident {}
  add_pupils(edit incident, ["Ada", "Ben"])
  incident.discussed = only(incident, ["Ben"])
  _ = incident.pupils.pop()
  add_pupils(edit incident, ["Cy"])
  expect incident.pupils_in(incident.discussed).is_empty()
}

test "changing one pupil or one interruption leaves those on either side of it alone" {
  var incident = Incident {}
  add_pupils(edit incident, ["Ada", "Ben", "Cy"])
  for cause in [Cause.network, Cause.power, Cause.alarm] { add_interruption(edit incident, cause) }
  (ben, power) = (named(incident, "Ben").id, caused_by(incident, :power).id)
  change_pupil(edit incident, ben, (edit pupil) => pupil.own_bus = 700)
  change_interruption(edit incident, power, (edit each) => each.from = 610)
  add_wave(edit incident, power)
  expect incident.pupils.map(pupil => pupil.own_bus) == [none, 700, none]
  expect incident.interruptions.map(each => (each.from, each.waves.size))
    == [(none, 0), (610, 1), (none, 0)]
}

// A pupil or an interruption is picked by its place in the list, so that steps often meet.
type Change =
  | enroll
  | remove(u8)
  | interrupt(Cause)
  | split(u8)
  | stop(u8)
  | back_in(u8)
  | next_test

fn ids_in(incident: Incident) -> List<Int> {
  incident.pupils.map(pupil => pupil.id)
    + incident.interruptions.flat_map(each => [each.id] + each.waves.map(wave => wave.id))
}

fn pick<T: Copy>(items: [T], place: u8) -> T? { items.get(Int(place) % max(items.size, 1)) }

fn make(edit incident: Incident, change: Change) {
  pupils = incident.pupils.map(pupil => pupil.id)
  match change {
    :enroll => add_pupils(edit incident, ["Di"])
    :remove(place) => incident.pupils.retain(pupil => pupil.id != pick(pupils, place))
    :interrupt(cause) => {
      add_interruption(edit incident, cause)
      edit added = incident.interruptions[incident.interruptions.size - 1]
      (added.who, added.back) = (:only(pupils), :still_out)
    }
    :split(place) => if pick(incident.interruptions.map(each => each.id), place) is some(id) {
      add_wave(edit incident, id)
    }
    :stop(place) => if pick(pupils, place) is some(id) { stops.record(edit incident, [id], 620) }
    :back_in(place) => if pick(pupils, place) is some(id) {
      returns.record_back_in(edit incident, id, 630 + Int(place))
    }
    :next_test => incident = for_next_test(incident)
  }
}

test "no id is ever shared or used again, however the answers are changed" (changes: List<Change>) {
  var incident = Incident {}
  add_pupils(edit incident, ["Ada", "Ben", "Cy"])
  var given_out = Set.of(ids_in(incident))
  for change in changes {
    before = ids_in(incident)
    make(edit incident, change)
    after = ids_in(incident)
    expect Set.of(after).size == after.size
    expect after.all(id => before.has(id) or not given_out.has(id))
    for id in after { given_out.add(id) }
  }
}

test "saying that nobody left removes the trips, and adding one takes that back" {
  var incident = Incident {}
  add_interruption(edit incident, :network)
  add_interruption(edit incident, :left_alone)
  say_nobody_left(edit incident)
  expect incident.nobody_left and incident.interruptions.map(each => each.cause) == [:network]
  add_interruption(edit incident, :left_with_adult)
  expect not incident.nobody_left
}
