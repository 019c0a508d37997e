import ./workload { Lock, Script }

fn workload_of(take steps: List<Step>) -> Workload {
  Workload { locks: [Lock { name: "a" }, Lock { name: "b" }], scripts: [Script { core: 0, steps }] }
}

// The instructions that a script runs, if every request that has a timeout times out.
fn unrolled(take steps: List<Step>) -> Text {
  var program = compile(workload_of(steps)).remove(0), words = List<Text>()
  while program.next() is some(instruction) {
    words.push(match instruction {
      :work(cycles) => "w{cycles}"
      :pause(cycles) => "p{cycles}"
      :lock(request) => "+{request.lock}"
      :unlock(lock) => "-{lock}"
    })

    if instruction is :lock(request) and request.timeout is not none {
      program.skip_section(request)
    }
  }

  words.join(" ")
}

test unrolled {
  [] => ""
  [:hold("b", [:work(1), :hold("a", [])]), :pause(2)] => "+1 w1 +0 -0 -1 p2"
  [:repeat(2, [:work(1), :repeat(3, [:work(2)])])] => "w1 w2 w2 w2 w1 w2 w2 w2"
  [:repeat(0, [:work(1)]), :repeat(1 << 50, []), :work(2)] => "w2"
  [:repeat(2, [:hold_within("a", 5, [:repeat(2, [:work(1)])])]), :work(2)] => "+0 +0 w2"
}

test "a workload that makes no sense is refused before it runs" {
  expect unrolled([:repeat(0, [:hold("c", [])])]) fails :unknown_lock("c")
  expect unrolled([:hold("a", [:hold("b", [:hold("a", [])])])]) fails :already_held("a")

  twice = Workload { locks: [Lock { name: "a" }, Lock { name: "a" }], scripts: [] }
  expect compile(twice) fails :duplicate_lock("a")
  expect compile(Workload { locks: [], scripts: [Script { core: 7, steps: [] }] }) succeeds
  expect compile(Workload {
    locks: [],
    scripts: [Script { core: 8, steps: [] }],
  }) fails :unknown_core(8)
}
