// Saves one thing at a time, and keeps what Save has to say about it.
import browser
import tasks
import ../captions
import ../design { Design }
import ../numbered { Progress }
import ../picture { Subject }
import ./exports
import ./studio

// What can be painted. Numbered pictures go from `first` to the end of the lap.
pub type Job = still(moment: Subject) | animation | pictures(first: Int)

// How far a job has got. A still or a GIF is one file, which is saved only when it's whole.
pub type Headway = file(share_done: F64) | pictures(progress: Progress, spent: Duration)

fn Headway.at_start(job: Job, design: Design) -> Headway {
  match job {
    :still(_) | :animation => :file(0.0)
    :pictures(first) => :pictures(Progress(first, design.ticks_per_lap()), 0s)
  }
}

pub fn Headway.share_done(self) -> F64 {
  match self {
    :file(share) => share
    :pictures(progress, _) => progress.share_done()
  }
}

pub helper saver() {
  // This outlasts its job, so that a failure or Cancel can say what was saved.
  var latest = Headway.file(0.0)

  pub var notice = ""
  pub live headway: Headway? = if start.running { @latest } else { none }
  pub live is_busy = start.running

  pub action start(job: Job, size: Int) {
    skip if running

    // Another tab may change the design before this is done.
    design = copy studio.current
    (@latest, @notice) = (Headway.at_start(job, design), "Painting…")
    await carry_out(job, design, size) catch _ {
      @notice = match @latest {
        :file(_) => "This browser couldn't make that. Try a smaller size."
        :pictures(progress, _) => "This browser couldn't go on. {captions.saved_pictures(progress)}"
      }
    }
  }

  pub fn cancel() {
    if @headway is some(:pictures(progress, _)) {
      @notice = "Canceled. {captions.saved_pictures(progress)}"
    }

    start.stop()
  }

  pub fn save_house() { download(exports.saved_house(studio.current)) }

  pub fn refuse(reason: Str) { @notice = reason }

  fn carry_out(job: Job, design: Design, size: Int) {
    match job {
      :still(moment) => {
        shot = design.shot(moment, size)
        download(await exports.still(design.house, shot, done => @latest = :file(done)))
      }
      :animation => download(await exports.animation(design, size, done => @latest = :file(done)))
      :pictures(first) => await download_pictures(design, size, first)
    }
  }

  fn download(file: File) {
    Files.download(file)
    @notice = "Saved {file.name}."
  }

  fn download_pictures(design: Design, size: Int, first: Int) {
    began = Clock.monotonic()

    // Even a panic, as when a worker runs out of memory, has to end by saying what was saved.
    await tasks.isolated(
      () => await exports.zipped_pictures(
        design,
        size,
        first,
        zip => Files.download(zip),
        progress => @latest = :pictures(progress, Clock.monotonic() - began),
      )
    )

    if @latest is :pictures(progress, _) { @notice = captions.saved_pictures(progress) }
  }
}
