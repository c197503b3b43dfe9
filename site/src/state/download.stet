// Makes a job's pictures, and downloads them.
import browser
import widgets/toasts
import ../rules/caption { Caption }
import ../rules/pictures { Job, TooLarge, folder_of, picture_path }
import ../rules/rig { Pose }
import ../rules/zip { Full, Zip }
import ./painter { Painter }
import ./project

pub var done = 0
pub var total = 0
pub live is_running = start.running

// Everything after the first line goes by `job`, so later edits don't reach the pictures.
pub action start(captions: List<Caption>) {
  skip if running

  job = Job(project.rig, captions) catch refusal {
    toasts.show(refusal.reason(), kind: :error, duration: 0s)
    return
  }

  (@done, @total) = (0, job.pictures)
  for index in 0..job.zips.size {
    file = await pack(job, index) catch failure {
      why = match failure {
        Full(_) => "it would be over 4 GB"
        else => "the browser ran out of room"
      }

      toasts.show(
        "{job.zip_name(index)} couldn't be made, since {why}. Try fewer or shorter captions.",
        kind: :error,
        duration: 0s,
      )
      return
    }

    Files.download(file)
  }

  toasts.show("Made {job.pictures.with_commas()} pictures.", kind: :success)
}

pub fn cancel() { start.stop() }

data NoPicture {}

fn pack(job: Job, index: Int) -> File {
  var zip = Zip(Clock.now() + 1m * Window.utc_offset_minutes())
  var pieces = List<Blob>()
  if job.edit_list() is some(text) {
    pieces.push(Blob([Uint8Array(zip.add("captions.edl", text)), text]))
  }

  for caption in job.zips[index] {
    folder = folder_of(caption)
    var painted: List<Pose>? = none, png = List<u8>()
    for frame in 0..caption.schedule.played_frames() {
      scene = job.rig.scene(caption.schedule.spans, frame)
      if scene != painted {
        png = Painter.paint(job.rig.template, caption.footprints, scene) else fail NoPicture {}
        painted = scene
      }

      piece = Blob([Uint8Array(zip.add(picture_path(folder, frame), png)), Uint8Array(png)])
      pieces.push(piece)

      // Joining thousands at once would hold up the page for a second.
      if pieces.size == 250 { pieces = [Blob(pieces)] }

      // This fails if the browser couldn't keep the piece. It also lets the page answer, and
      // unlike a timer it isn't slowed in a hidden tab.
      _ = await piece.slice(0, 1).array_buffer()
      @done += 1

      // A page that's in view also needs some idle time, to keep its playheads moving.
      if @done % 10 == 0 and Window.is_visible() { await sleep(10ms) }
    }
  }

  pieces.push(Blob([Uint8Array(zip.ending())]))
  File([Blob(pieces)], job.zip_name(index), type: "application/zip")
}
