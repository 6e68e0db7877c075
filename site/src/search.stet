// Runs a search, which can take seconds, in the background whenever that's possible.
import tasks
import worker

// Long enough for the page to be drawn, and to answer any presses that are waiting.
const breath = 50ms

pub fn run<R: Owned + Copy>(seek: pure fn() -> R uses nothing) -> R {
  // The worker's script may not load, or the worker may die.
  found = await tasks.isolated(() => await worker.run(seek)) catch _ { none }
  if found is some(answer) { return answer }

  // The page says that it's searching before it pauses, and a press made meanwhile can still drop
  // the search, which then isn't help.
  await sleep(breath)
  answer = seek()
  await sleep(breath)
  answer
}
