// Why moving one pupil between waves leaves the others' returns alone.
part of interruption

proof fn same_waves_same_return(before: Interruption, after: Interruption, pupil: PupilId) {
  require before.back == after.back, before.waves.size <= after.waves.size
  require every index, wave in after.waves {
    if index < before.waves.size {
      wave.back == before.waves[index].back
        and wave.pupils.has(pupil) == before.waves[index].pupils.has(pupil)
    } else {
      not wave.pupils.has(pupil)
    }
  }

  claim after.return_of(pupil) == before.return_of(pupil)
}

proof fn empty_waves_are_ignored(waves: [Wave], pupil: PupilId) {
  claim waves.filter(wave => not wave.pupils.is_empty()).first_where(wave => wave.pupils.has(pupil))
    == waves.first_where(wave => wave.pupils.has(pupil))

  if waves.size > 0 { empty_waves_are_ignored(waves[..waves.size - 1], pupil) }
}
