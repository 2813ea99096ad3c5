type Number = Int where 0 <= it <= 5
type Step = join | leave(Number)

test "the first in line is the earliest to join that hasn't left" (steps: List<Step>) {
  var line = Line.new(), keys = List<Notify>(), waiting = List<Int>()
  for step in steps {
    match step {
      :join => {
        key = Notify.new()
        expect line.join(key) == keys.size
        waiting.push(keys.size)
        keys.push(key)
      }
      :leave(number) => {
        waiting.retain(other => other != number)
        expect line.leave(number) == waiting.first().map(first => keys[first])
      }
    }

    for number in 0..keys.size { expect line.is_first(number) == (waiting.first() == number) }
  }
}
