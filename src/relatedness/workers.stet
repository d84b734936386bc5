// A parallel loop whose jobs need a lot of scratch space.
import parallel

// Returns what `work` gives for each job from 0 up to `count`. The spaces take the jobs in turn.
pub fn share_out<S: Owned, T: Owned>(
  edit spaces: [S],
  count: Size,
  work: pure fn(Size, edit S) -> T,
) -> List<T> {
  used = min(spaces.size, count)
  var results = parallel.map_parts(
    edit spaces,
    List.filled_by(used + 1, at => at),
    (first, edit space) => {
      var done = List<T>()
      for job in first..count by used { done.push(work(job, edit space[0])) }
      done.reverse()
      done
    },
  )

  List.filled_by(count, job => results[job % used].pop() else panic("each job has a result"))
}

test "the results are in the order of the jobs" {
  var counts = [0, 0, 0]
  count = each(0, 2, 7)
  results = share_out(edit counts, count, (job, edit done) => {
    done += 1
    job
  })

  expect results == List.filled_by(count, job => job) and counts.sum() == count
}
