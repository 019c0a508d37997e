import ./workload { Lock, Script }

fn workload_of(take steps: List<Step>) -> Workload {
  Workload { locks: [Lock { name: "a" }, Lock { name: "b" }], scripts: [Script { core: 0, steps }] }
}

// The instructions that a script runs, if every request that has a timeout times out.
fn unrolled(take steps: List<Step>) -> Text {
  var program = compile(workload_of(steps)).remove(0), words = List<Text>()
  while not program.current().is_a(:finish) {
    instruction = program.current()
    var work = instruction.work()
    if instruction.is_local() {
      work = program.run_local()
    } else if instruction.is_a(:pause) {
      words.push("p{program.pass_pause()}")
    } else {
      words.push("{if instruction.is_a(:unlock) { "-" } else { "+" }}{instruction.lock()}")
      if program.timeout() is none {
        program.pass(instruction)
      } else {
        work = program.skip_section()
      }
    }

    if work > 0 { words.push("w{work}") }
  }

  words.join(" ")
}

test unrolled {
  [] => ""
  [:hold("b", [:work(1), :hold("a", [])]), :pause(2)] => "+1 w1 +0 -0 -1 p2"
  [:repeat(2, [:work(1), :repeat(3, [:work(2)])])] => "w1 w2 w2 w2 w1 w2 w2 w2"
  [:repeat(0, [:work(1)]), :repeat(1 << 50, []), :work(2)] => "w2"
  [:repeat(2, [:hold_within("a", 5, [:repeat(2, [:work(1)])])]), :work(2)] => "+0 +0 w2"
  [:pause(1), :work(1), :repeat(0, [:work(4)]), :work(2), :repeat(2, [:work(8)])] => "p1 w3 w8 w8"
  [:pause(1), :work((1 << 29) - 1), :work(1), :work(1 << 40)] => "p1 w536870911 w1 w1099511627776"
}

test "a workload that makes no sense is refused before it runs" {
  expect unrolled([:repeat(0, [:hold("c", [])])]) fails :unknown_lock("c")
  expect unrolled([:hold("a", [:hold("b", [:hold("a", [])])])]) fails :already_held("a")

  twice = Workload { locks: [Lock { name: "a" }, Lock { name: "a" }], scripts: [] }
  expect compile(twice) fails :duplicate_lock("a")
  expect compile(Workload { locks: [], scripts: [Script { core: 7, steps: [] }] }) succeeds
  expect compile(Workload {
    locks: [],
    scripts: [Script { core: 8, steps: [] }],
  }) fails :unknown_core(8)
}
