// A kernel mutex that decides whether each waiter should spin or sleep.

pub module

import ./task

pub type Task<State: Owned> = task.Task<State>
pub type TaskId = task.TaskId
