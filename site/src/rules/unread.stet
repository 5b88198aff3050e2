// The fields that take a time or a number, and an entry in one of them that couldn't be read.
import ./interruption { PupilId }

pub type Field =
  | start
  | length
  | lunch_from
  | lunch_until
  | bus
  | own_bus(PupilId)
  | late_start(PupilId)
  | began(interruption_id: Int)
  // With no wave, it's the time for the rest.
  | back(interruption_id: Int, wave_id: Int?)
  | handed_in(PupilId)
  | now

pub fn Field.outlasts_the_test(self) -> Bool {
  self is not :late_start(_) | :began(_) | :back(_, _) | :handed_in(_) | :now
}

pub data Unread { field: Field, typed: Text }
