expect names_in(" Ada, Ben ,,Cy\n") == ["Ada", "Ben", "Cy"]
expect names_in("Okafor, Ada\r\n\r\nLi, Ben\r\n") == ["Okafor, Ada", "Li, Ben"]
expect names_in(" \n ").is_empty()

test "a new pupil doesn't inherit the answers of one who was removed" {
  var incident = Incident {}
  incident.add_pupils(["Ada", "Ben"])
  incident.discussed = :only([incident.pupils[1].id])
  _ = incident.pupils.pop()
  incident.add_pupils(["Cy"])
  expect incident.pupils_in(incident.discussed).is_empty()
}

test "bringing a pupil back ends only what still keeps her out" {
  var incident = Incident {
    pupils: [Pupil { id: 7, name: "Ada" }, Pupil { id: 8, name: "Ben" }],
    interruptions: [
      Interruption { id: 1, cause: :network, from: 600, who: :everyone, back: :at(605) },
      Interruption { id: 2, cause: :power, from: 610, who: :everyone, back: :still_out },
      Interruption { id: 3, cause: :device, from: 610, who: :only([7]), back: :still_out },
      Interruption { id: 4, cause: :device, from: 610, who: :only([8]), back: :still_out },
    ],
    next_id: 9,
  }

  incident.bring_back(7, 620)
  expect incident.interruptions.map(each => each.return_of(7))
    == [:at(605), :at(620), :at(620), :still_out]
  expect incident.interruptions[1].return_of(8) == :still_out
}

test "one of two pupils who left together comes back on a trip of her own" {
  var incident = Incident {}
  incident.add_pupils(["Ada", "Ben"])
  incident.interruptions = [
    Interruption {
      id: 9,
      cause: :left_with_adult,
      from: 610,
      who: :only([1, 2]),
      back: :still_out,
    },
  ]
  incident.bring_back(2, 620)
  expect incident.trips().map(trip => (trip.who, trip.from, trip.back))
    == [(:only([1]), 610, :still_out), (:only([2]), 610, :at(620))]
}

test "a pupil comes back from a trip even if it was saved with a wave that has her still out" {
  var incident = Incident {}
  incident.add_pupils(["Ada", "Ben"])
  incident.interruptions = [
    Interruption {
      id: 9,
      cause: :left_with_adult,
      from: 610,
      who: :only([1, 2]),
      back: :at(615),
      waves: [Wave { id: 10, pupils: [2], back: :still_out }],
    },
  ]
  incident.bring_back(2, 620)
  expect incident.trips().filter(trip => trip.who.has(2)).map(trip => trip.return_of(2))
    == [:at(620)]
}

test "saying that nobody left removes the trips, and adding one takes that back" {
  var incident = Incident {}
  incident.add_interruption(:network)
  incident.add_interruption(:left_alone)
  incident.say_nobody_left()
  expect incident.nobody_left and incident.interruptions.map(each => each.cause) == [:network]
  incident.add_interruption(:left_with_adult)
  expect not incident.nobody_left
}

test "an incident reads back as it was saved" (incident: Incident) {
  expect json.try_decode<Incident>(json.encode(incident)) == incident
}
