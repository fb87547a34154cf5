// Counts an input that has to be read in order, such as a pipe. One core reads, and the rest count.
import cores
import queue
import ./counting { Counting, Differences, last_edge }
import ./groups { Arrangement }
import ./popcount { tile_bytes }
import ./sources { Source }
import ./window { ChunkSize, Window }

// How often a core that's out of work asks for more before it sleeps, which is about a millisecond.
//
// Linux wakes a pipe's writer on an idle core if there is one, and otherwise beside its reader.
// There the pipe's pages stay in one cache, and it carries about twice as much.
const polls_before_sleep = 5000

// These keep the other cores busy while the one that reads is counting, or waiting for the writer.
const queued_per_core = 2

const largest_chunk = 4 << 20

// One reader can't keep more than this many busy.
fn useful_cores() -> Size { min(cores.count(), 8) }

// The whole tiles from `from` up to `to`, with their history.
data Job { window: Window, from: Size, to: Size }

locked port Jobs = queue.Queue<Job> { handle }
locked port Desk = Handover { take_stream, return_stream, add, take_total, return_job, drop_jobs }

fn jobs(take request: queue.Request<Job>) -> queue.Response<Job> { Jobs.handle(request) }

// A core's closure can't edit what it captures, so the stream and the counts are passed through
// here.
type Handover { stream: Stream?, total: Differences, done: List<Job> = [] }

fn Handover.take_stream(edit self) -> Stream { @stream.take() else panic("only one core reads") }
fn Handover.return_stream(edit self, take stream: Stream) { @stream = stream }
fn Handover.add(edit self, take part: Differences) { @total.add(part) }
fn Handover.take_total(edit self) -> Differences { replace(edit @total, Differences { rows: [] }) }

// The core that reads drops the finished jobs, and so any chunks that only they still hold. Memory
// that's freed on another core isn't reused as soon, which costs several megabytes.
fn Handover.return_job(edit self, take job: Job) { @done.push(job) }
fn Handover.drop_jobs(edit self) { @done.clear() }

pub type Stream {
  pub readonly source: Source,
  pub readonly window: Window,
  polls: Size = polls_before_sleep,
}

pub fn Stream.new(take source: Source, arrangement: Arrangement, chunk_bytes: ChunkSize) -> Stream {
  // Each job takes a share of every chunk in its history, so a long history needs larger ones.
  history = arrangement.history_bytes
  size = max(chunk_bytes, min(history / 64, largest_chunk).round_down(tile_bytes))

  // A chunk isn't due to be reused until every job that's waiting or under way is done with it.
  in_use = (queued_per_core + 1) * useful_cores()
  Stream { source, window: Window.new(size, history + in_use * size) }
}

// Reads on until `goal` bytes have been read in all, or the input ends. Returns the counts of the
// tiles that this completes.
pub fn Stream.count_up_to(
  take self,
  arrangement: Arrangement,
  goal: Size,
) -> (Differences, Stream) {
  core_count = if goal - @window.end > @window.chunk_bytes { useful_cores() } else { 1 }
  polls = @polls
  desk = Handover { stream: self, total: Differences.new(arrangement) }
  with Jobs = queue.Queue<Job>.new(queued_per_core * core_count), Desk = take desk {
    // With no other core to take it, a queued job would hold on to its history until the goal.
    if core_count == 1 { queue.close(jobs) }

    cores.each(core_count, core => {
      var counted = Counting.new(arrangement)
      if core == 0 {
        var stream = Desk.take_stream()
        stream.lead(arrangement, goal, edit counted)
        Desk.return_stream(stream)
      }

      while take next_job(polls) is some(job) {
        counted.add(arrangement, job.window, job.from, job.to)
        Desk.return_job(job)
      }

      Desk.add(counted.finish(arrangement))
    })

    (Desk.take_total(), Desk.take_stream())
  }
}

// Reads the input, and hands out its tiles.
fn Stream.lead(edit self, arrangement: Arrangement, goal: Size, edit counted: Counting) {
  spec first = last_edge(old @window.end)

  // The jobs cover each new tile once: each begins where the last one ended.
  claim before hand_out(_, _, from, _, _) { have_jobs_reached(first, from) }
  claim if succeeds { have_jobs_reached(first, last_edge(@window.end)) }

  // It only stops short of its goal if the input has ended.
  claim if succeeds { Source.fill never failed }
  claim if succeeds and @window.end < goal {
    any Source.fill(_, buffer) returned size { size < buffer.size }
  }

  var is_open = true
  while is_open and @window.end < goal {
    invariant have_jobs_reached(first, last_edge(@window.end))

    Desk.drop_jobs()
    from = @window.end.round_down(tile_bytes)
    is_open = @advance(goal)
    hand_out(arrangement, @window, from, @window.end.round_down(tile_bytes), edit counted)
  }

  queue.close(jobs)
}

// Says that the jobs so far, which began at offset `first`, end at `at`.
spec fn have_jobs_reached(first: Int, at: Int) -> Bool {
  (not hand_out called and at == first) or (last hand_out(to: end) returned _ and at == end)
}

// Reads up to a chunk more, and returns false if the input has ended.
fn Stream.advance(edit self, goal: Size) -> Bool {
  claim if succeeds {
    any Source.fill(_, buffer) returned size {
      size <= buffer.size
        and @window.seen == old @window.seen + buffer[..size]
        and result == (size == buffer.size)
    }
  }

  claim Source.fill.calls.size <= 1

  @window.advance(goal, (_, edit buffer) => @source.fill(edit buffer))
}

// Queues a job, or does it here if there are no other cores, or they've fallen behind.
fn hand_out(
  arrangement: Arrangement,
  window: Window,
  from: Size,
  to: Size,
  edit counted: Counting,
) {
  claim try_to_queue.calls.size == 1
  claim Counting.add.calls.size <= 1
  claim before Counting.add { try_to_queue returned false }
  claim try_to_queue returned true or Counting.add(from: from, to: to) called
  claim before try_to_queue(job) {
    job.from == from and job.to == to and job.window.seen == window.seen
  }

  shared = window.since(max(from - arrangement.history_bytes, 0))
  if not try_to_queue(Job { window: shared, from, to }) {
    counted.add(arrangement, window, from, to)
  }
}

fn try_to_queue(take job: Job) -> Bool { queue.try_put(jobs, job) }

fn next_job(polls: Size) -> Job? {
  for _ in 0..polls {
    match take queue.try_pop(jobs) {
      :ok(job) => return job
      :done => return none
      :not_yet => {}
    }
  }

  if take queue.pop(jobs) is :ok(job) { job } else { none }
}
