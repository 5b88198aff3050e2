// Something that's wrong with an answer. Any problem leaves its question open, but an impossible
// time also puts off what's asked after a change, so every check has to say which it has found.

pub type Problem { pub readonly text: Text, pub readonly has_impossible_time: Bool }

// A time that was given can't be true, or a pupil can't have been there for it.
pub fn mistimed(take text: Text) -> Problem { Problem { text, has_impossible_time: true } }

// Anything else, such as an answer that's missing.
pub fn unsettled(take text: Text) -> Problem { Problem { text, has_impossible_time: false } }

// This is told in place of the others, but an impossible time among them still counts.
pub fn Problem.hiding(self, others: [Problem]) -> Problem {
  Problem {
    text: @text,
    has_impossible_time: @has_impossible_time or others.any(each => each.has_impossible_time),
  }
}

// One answer's problems are told one at a time.
pub fn first_of(checked: [Problem?]) -> Problem? {
  claim (result is none) == every each in checked { each is none }
  claim (result is some(first) and first.has_impossible_time)
    == any each in checked { each is some(problem) and problem.has_impossible_time }

  found = checked.filter_map(each => each)
  found.first().map(first => first.hiding(found))
}
