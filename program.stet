// Checks a workload's scripts, and flattens each one so that a task can stop and resume anywhere.

import ./spinsleep { Cycles }
import ./workload { Problem, Step, Workload }

// A lock's position in the workload.
internal type LockId = u32

internal data Request {
  lock: LockId,
  timeout: Cycles?,
  // How many instructions to skip if it times out, including the unlock.
  section_size: Size,
}

internal type Instruction = work(Cycles) | pause(Cycles) | lock(Request) | unlock(LockId)

// The end of a repeat, whose body is the `body_size` lines before it.
data LoopEnd { body_size: Size, times: Size, done: Size = 0 }

type Line = run(Instruction) | loop_end(LoopEnd)

internal type Program { lines: List<Line>, position: Size = 0 }

// Returns a program for each script.
internal fn compile(workload: Workload) -> List<Program> fails Problem {
  var ids = Map<Text, LockId>()
  for id, lock in workload.locks {
    if ids.has(lock.name) { fail :duplicate_lock(lock.name) }
    ids[lock.name] = LockId(id)
  }

  workload.scripts.map(script => {
    if script.core >= workload.machine.cores() { fail Problem.unknown_core(script.core) }
    Program { lines: flatten(script.steps, ids, []) }
  })
}

// `held` is the locks that the task holds as it starts these steps.
fn flatten(steps: [Step], ids: Map<Text, LockId>, held: [LockId]) -> List<Line> fails Problem {
  var lines = List<Line>()
  for step in steps {
    match step {
      :work(cycles) => lines.push(:run(:work(cycles)))
      :pause(cycles) => lines.push(:run(:pause(cycles)))
      :hold(name, inside) => lines.append(critical_section(name, none, inside, ids, held))
      :hold_within(name, timeout, inside) =>
        lines.append(critical_section(name, timeout, inside, ids, held))
      :repeat(times, inside) => {
        body = flatten(inside, ids, held)
        if times > 0 and not body.is_empty() {
          lines.extend(body)
          lines.push(:loop_end(LoopEnd { body_size: body.size, times }))
        }
      }
    }
  }

  lines
}

fn critical_section(
  name: Str,
  timeout: Cycles?,
  inside: [Step],
  ids: Map<Text, LockId>,
  held: [LockId],
) -> List<Line> fails Problem {
  lock = ids.get(name) else fail :unknown_lock(name)
  if held.has(lock) { fail :already_held(name) }

  body = flatten(inside, ids, held + [lock])
  request = Request { lock, timeout, section_size: body.size + 1 }
  [Line.run(:lock(request))] + body + [Line.run(:unlock(lock))]
}

// Returns none when the script has ended.
internal fn Program.next(edit self) -> Instruction? {
  loop {
    match edit try @lines.get(@position) {
      :run(instruction) => {
        @position += 1
        return instruction
      }
      :loop_end(end) => {
        end.done += 1
        if end.done < end.times {
          @position -= end.body_size
        } else {
          // An outer repeat may come back to this one.
          end.done = 0
          @position += 1
        }
      }
    }
  }
}

// Skips the critical section of the request that `next` has just returned.
internal fn Program.skip_section(edit self, request: Request) { @position += request.section_size }
