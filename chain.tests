type FewTasks = TaskId where it < 5

// Each step adds a task to one end of a lane's chain, or removes it if it's already there.
test "chains through the same records behave like separate lists" (
  steps: List<(Lane, FewTasks, Bool)>,
) {
  var tasks = List.filled_by(5, i => Task<Int>.new(i, 0))
  var chains = Lane.all.map(_ => Chain.new()), models = Lane.all.map(_ => List<TaskId>())
  for (lane, id, goes_first) in steps {
    edit chain = chains[Int(lane)]
    edit model = models[Int(lane)]
    if model.find(id) is some(at) {
      chain.remove(edit tasks, lane, id)
      model.remove(at)
    } else if goes_first {
      chain.push_front(edit tasks, lane, id)
      model.insert(0, id)
    } else {
      chain.push(edit tasks, lane, id)
      model.push(id)
    }

    expect Lane.all.map(other => chains[Int(other)].list(tasks, other)) == models
  }
}
