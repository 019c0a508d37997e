// Checks a workload's scripts, and compiles each one so that a task can stop and resume anywhere.
//
// A program is a list of words. An instruction takes one, and some have operands in the next few.
// Most work takes none, because it's noted in the instruction before it.

import ./spinsleep { Cycles }
import ./workload { Problem, Step, Workload }

// A lock's position in the workload.
internal type LockId = u32

internal type Kind =
  | lock
  // Its operands are the timeout, and the distance from here to the unlock.
  | lock_within
  | unlock
  // Its operand is the cycles.
  | pause
  | finish
  // Work that has no instruction before it, or doesn't fit in it. Its operand is the cycles.
  | work
  // The end of a repeat. Its operands are the size of the body, the times that it's to run, and the
  // times that it has.
  | loop_end

// The kind is in the low three bits, the work in the next 29, and the lock in the top half.
internal type Instruction { word: u64 }

const words_per_cache_line = 8
const kind_bits = 3
const max_noted_work = (1 << 29) - 1

fn Instruction.new(kind: Kind, lock: LockId = 0) -> Instruction {
  Instruction { word: (u64(lock) << 32) | u64(Int(kind)) }
}

internal fn Instruction.blank() -> Instruction { Instruction.new(:finish) }

internal inline fn Instruction.is_a(self, kind: Kind) -> Bool { @kind_number() == Int(kind) }

inline fn Instruction.kind_number(self) -> Int { Int(@word & ((1 << kind_bits) - 1)) }

internal inline fn Instruction.lock(self) -> LockId { LockId(@word >> 32) }

// The work that comes next. For a lock, that's inside the critical section.
internal inline fn Instruction.work(self) -> Cycles { Int((@word >> kind_bits) & max_noted_work) }

// Whether it only concerns the task that runs it.
internal inline fn Instruction.is_local(self) -> Bool { @kind_number() >= Int(Kind.work) }

internal type Program { words: List<u64>, position: Size = 0 }

// Returns a program for each script.
internal fn compile(workload: Workload) -> List<Program> fails Problem {
  var ids = Map<Text, LockId>()
  for id, lock in workload.locks {
    if ids.has(lock.name) { fail :duplicate_lock(lock.name) }
    if lock.favorite is some(task) and task >= workload.scripts.size { fail :unknown_task(task) }
    ids[lock.name] = LockId(id)
  }

  var compiler = Compiler {}
  workload.scripts.map(script => {
    if script.core >= workload.machine.cores() { fail Problem.unknown_core(script.core) }
    compiler.compile(script.steps, ids)
  })
}

type Compiler {
  words: List<u64> = [],
  // The locks that the task holds at this point.
  held: List<LockId> = [],
  // The position of the instruction that always runs just before this point, if there is one.
  previous: Size? = none,
}

fn Compiler.compile(edit self, steps: [Step], ids: Map<Text, LockId>) -> Program fails Problem {
  @words.clear()
  @previous = none
  @add_steps(steps, ids)
  @add(Instruction.new(:finish))

  // The copy has no spare room.
  Program { words: copy @words[..] }
}

fn Compiler.add(edit self, instruction: Instruction) {
  @previous = @words.size
  @words.push(instruction.word)
}

fn Compiler.add_operand(edit self, number: Int) { @words.push(u64(number)) }

fn Compiler.add_steps(edit self, steps: [Step], ids: Map<Text, LockId>) fails Problem {
  for step in steps {
    match step {
      :work(cycles) => @add_work(cycles)
      :pause(cycles) => {
        @add(Instruction.new(:pause))
        @add_operand(cycles)
      }
      :hold(name, inside) => @add_section(name, none, inside, ids)
      :hold_within(name, timeout, inside) => @add_section(name, timeout, inside, ids)
      :repeat(times, inside) => @add_repeat(times, inside, ids)
    }
  }
}

fn Compiler.add_work(edit self, cycles: Cycles) {
  if @previous is some(at) and cycles <= max_noted_work - Instruction { word: @words[at] }.work() {
    @words[at] += u64(cycles) << kind_bits
  } else if cycles > 0 {
    @add(Instruction.new(:work))
    @add_operand(cycles)
    @previous = none
  }
}

fn Compiler.add_section(
  edit self,
  name: Str,
  timeout: Cycles?,
  inside: [Step],
  ids: Map<Text, LockId>,
) fails Problem {
  lock = ids.get(name) else fail :unknown_lock(name)
  if @held.has(lock) { fail :already_held(name) }

  start = @words.size
  @add(Instruction.new(if timeout is none { :lock } else { :lock_within }, lock))
  if timeout is some(cycles) {
    @add_operand(cycles)
    @add_operand(0)
  }

  @held.push(lock)
  @add_steps(inside, ids)
  @held.pop()
  if timeout is not none { @words[start + 2] = u64(@words.size - start) }
  @add(Instruction.new(:unlock, lock))
}

fn Compiler.add_repeat(edit self, times: Size, inside: [Step], ids: Map<Text, LockId>)
    fails Problem {
  start = @words.size
  before = @previous.take()

  // A body that never runs is checked all the same.
  @add_steps(inside, ids)
  body_size = @words.size - start
  if times == 0 or body_size == 0 {
    @words.truncate(start)
    @previous = before
    return
  }

  @add(Instruction.new(:loop_end))
  for operand in [body_size, times, 0] { @add_operand(operand) }
}

// The instruction that's to run next.
internal inline fn Program.current(self) -> Instruction { Instruction { word: @words[@position] } }

// With many tasks, a program has usually left the cache by the time that it runs again. This starts
// to fetch the present instruction and those after it.
internal inline fn Program.prefetch(self) {
  @words.prefetch(@position)
  @words.prefetch(@position + words_per_cache_line)
}

inline fn Program.operand(self, index: Int) -> Cycles { Int(@words[@position + 1 + index]) }

// Moves past the present instruction, which is this lock or unlock.
internal inline fn Program.pass(edit self, instruction: Instruction) {
  @position += 1 + 2 * Int(instruction.is_a(:lock_within))
}

// Goes back to the unlock that has just been passed.
internal fn Program.return_to_unlock(edit self) { @position -= 1 }

// The timeout of the present instruction, which is a lock.
internal fn Program.timeout(self) -> Cycles? {
  if @current().is_a(:lock_within) { @operand(0) } else { none }
}

// Skips the critical section of a lock that has timed out, and returns the work that comes next.
internal fn Program.skip_section(edit self) -> Cycles {
  @position += @operand(1)
  unlock = @current()
  @pass(unlock)
  unlock.work()
}

// Moves past a pause, and returns its length.
internal fn Program.pass_pause(edit self) -> Cycles {
  cycles = @operand(0)
  @position += 2
  cycles
}

// Runs a local instruction, and returns the work that comes next.
internal fn Program.run_local(edit self) -> Cycles {
  instruction = @current()
  if instruction.is_a(:work) {
    cycles = @operand(0)
    @position += 2
    return cycles
  }

  done = @operand(2) + 1
  if done < @operand(1) {
    @words[@position + 3] = u64(done)
    @position -= @operand(0)
    return 0
  }

  // An outer repeat may come back to this one.
  @words[@position + 3] = 0
  @position += 4
  instruction.work()
}
