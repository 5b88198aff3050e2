// The plan as the proctor gives it out, where pupils who are told the same thing are taken
// together.
import ./incident { Pupil }
import ./plan { Entry }
import ./ruling { Ruling, Verdict }
import ./wording

// `ruling` is the first pupil's. The others' differ from it only in how they got there.
pub data Batch { ruling: Ruling, pupils: List<Pupil> }

fn is_told_the_same(a: Ruling, b: Ruling) -> Bool {
  a.outcome == b.outcome
    and a.owed == b.owed
    and a.situation.is_compromised() == b.situation.is_compromised()
}

pub fn with_verdict(entries: [Entry], verdict: Verdict) -> List<Entry> {
  entries.filter(entry => entry.story.ruling.outcome.verdict() == verdict)
}

// The four lists between them hold the whole class, and nobody twice.
pub proof fn verdicts_cover_the_class(entries: [Entry]) {
  claim with_verdict(entries, :resume).size
      + with_verdict(entries, :wait).size
      + with_verdict(entries, :makeup).size
      + with_verdict(entries, :finished).size
    == entries.size

  if entries.size > 0 { verdicts_cover_the_class(entries[..entries.size - 1]) }
}

pub fn batches(entries: [Entry], verdict: Verdict) -> List<Batch> {
  var found = List<Batch>()
  for entry in with_verdict(entries, verdict) {
    decided = entry.story.ruling
    if found.find_where(batch => is_told_the_same(batch.ruling, decided)) is some(index) {
      found[index].pupils.push(entry.pupil)
    } else {
      found.push(Batch { ruling: decided, pupils: [entry.pupil] })
    }
  }

  found.sorted_by(batch => batch.ruling.outcome.rank())
}

// Such as "18 can resume, 2 are waiting and 4 need a makeup."
pub fn summary(entries: [Entry]) -> Text {
  parts = Verdict.all.filter_map(verdict => tally(verdict, with_verdict(entries, verdict).size))
  "{wording.list(parts)}."
}

fn tally(verdict: Verdict, count: Int) -> Text? {
  if count == 0 { return none }
  (one, several) = match verdict {
    :resume => ("can resume", "can resume")
    :wait => ("is waiting", "are waiting")
    :makeup => ("needs a makeup", "need a makeup")
    :finished => ("has finished", "have finished")
  }

  "{count} {if count == 1 { one } else { several }}"
}

// Pupils who need a makeup, but whose clocks would run on if the time were moved later.
pub fn not_yet_stopped(entries: [Entry]) -> List<Pupil> {
  with_verdict(entries, :makeup)
    .filter(entry => {
      day = entry.story.ruling.situation.day
      not day.is_still_out() and entry.story.ruling.now < day.must_leave
    })
    .map(entry => entry.pupil)
}
