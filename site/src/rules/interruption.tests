const ada = 0
const ben = 1
const cy = 2
const di = 3
const ed = 4
const class = [ada, ben, cy, di, ed]

const dis_wave = 3

fn outage() -> Interruption {
  Interruption {
    id: 1,
    cause: :network,
    from: 600,
    who: :everyone,
    back: :at(610),
    waves: [
      Wave { id: 2, pupils: [ben, cy], back: :at(620) },
      Wave { id: dis_wave, pupils: [di], back: :still_out },
    ],
  }
}

fn returns(interruption: Interruption) -> List<Return> {
  class.map(pupil => interruption.return_of(pupil))
}

test "a pupil who isn't in a wave got back in with the rest" {
  expect returns(outage()) == [:at(610), :at(620), :at(620), :still_out, :at(610)]
}

test "putting a pupil in one wave takes her out of another" {
  var changed = outage()
  changed.fill_wave(dis_wave, [cy, di])
  expect returns(changed) == [:at(610), :at(620), :still_out, :still_out, :at(610)]
}

test "bringing one pupil back changes nobody else" {
  for moved in class {
    for back in [610, 620, 630] {
      var changed = outage(), expected = returns(outage())
      changed.set_return(moved, back, 9)
      expected[moved] = :at(back)
      expect returns(changed) == expected
      expect changed.waves.all(wave => not wave.pupils.is_empty())
    }
  }
}
