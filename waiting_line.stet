// Keeps the tasks that are waiting for a turn in the order that they asked. It knows nothing of
// their deadlines or of the rate.

must only panic explicitly

import sorted { SortedMap }
import tasks { Notify }

// Places are numbered as tasks join. Some give up, so this is a separate count from that of turns.
pub type PlaceNumber = Int

pub type Line {
  waiting: SortedMap<PlaceNumber, Notify> = SortedMap.new(),
  next_number: PlaceNumber = 0,
}

pub fn Line.new() -> Line { Line {} }

// Adds the task that waits on this key at the back, and returns its place's number.
pub fn Line.join(edit self, key: Notify) -> PlaceNumber {
  number = @next_number
  @next_number += 1
  _ = @waiting.put(number, key)
  number
}

pub fn Line.is_first(self, number: PlaceNumber) -> Bool { @waiting.first()?.key == number }

// Gives up a place, wherever it is, and returns the key of the task that's now first. Doing so
// again changes nothing.
pub fn Line.leave(edit self, number: PlaceNumber) -> Notify? {
  _ = @waiting.remove(number)
  @waiting.first()?.value
}
