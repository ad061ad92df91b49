// Finds out when a process group is empty. A signal can't, since it also reaches the group's leader
// until that's reaped. So this reads Linux's /proc.
import io
import semaphore { Semaphore }
import tasks

const time_between_looks = 50ms

// One task looks at a time, or a thousand jobs that stop at once would hold up each other's kills.
pub shared port Looking = Semaphore

// Returns once nothing is running in the group, or the wait is cut short. A group that can't be
// examined doesn't count as empty.
pub fn wait_until_empty(group: Int) {
  while semaphore.with_permit(Looking, () => has_running(group)) catch _ { true } {
    if tasks.sleep(time_between_looks) is not :woke { return }
  }
}

fn has_running(group: Int) -> Bool {
  for name in io.list_names("/proc") {
    if name.to_int() is none { continue }
    if not tasks.yield_now() { return true }
    stat = io.read("/proc/{name}/stat") catch error {
      if error.reason is :missing { continue }  // The process has just gone.
      fail error
    }

    if may_be_running_in(stat, group) { return true }
  }

  false
}

// `stat` is "PID (NAME) STATE PARENT GROUP …", where the name may hold anything.
fn may_be_running_in(stat: [u8], group: Int) -> Bool {
  (_, some(rest)) = stat.cut_last(')') else return true
  [state, _, its_group, ..] = rest.words().list() else return true
  state != "Z" and its_group.to_int() == group
}
