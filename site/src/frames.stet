// The frame loop, which lets the swimmers swim, fits the sea to the canvas and paints it.
import browser
import ./attempt
import ./draw/camera { Camera }
import ./draw/picture { Picture }
import ./draw/slits
import ./feasting
import ./hints
import ./swimmers
import ./viewer

pub var camera = Camera {}

// These are kept apart, so that the fans aren't worked out again when only she has moved.
live watchers = attempt.layout.watchers
live shapes = attempt.layout.shapes()
live fans = slits.fans(@watchers, @shapes)

pub fn animate(canvas: HTMLCanvasElement) {
  pen = canvas.get_context("2d") else return
  var last_frame: F64? = none
  loop {
    now = await Window.next_frame()
    is_calm = Window.matches_media("(prefers-reduced-motion: reduce)")
    if not is_calm { swimmers.let_swim((now - (last_frame else now)) / 1000.0) }
    last_frame = now
    pixel_ratio = min(window.device_pixel_ratio, 2.0)
    fit(canvas, pixel_ratio)
    picture.draw(pen, picture_at(now, is_calm), pixel_ratio)
  }
}

fn picture_at(milliseconds: F64, is_calm: Bool) -> Picture {
  Picture {
    layout: attempt.layout,
    swims: swimmers.swims,
    survey: attempt.survey,
    glimpses: viewer.glimpses,
    fans: @fans,
    chosen: if attempt.is_won { none } else { attempt.chosen },
    outlines: hints.outlines,
    viewer: viewer.watcher,
    feast_seconds: if attempt.is_won { feasting.seconds } else { none },
    camera: @camera,
    time: if is_calm { 0.0 } else { milliseconds / 1000.0 },
    is_calm,
  }
}

fn fit(canvas: HTMLCanvasElement, pixel_ratio: F64) {
  box = canvas.get_bounding_client_rect()
  @camera = Camera(box.width, box.height)
  width = (box.width * pixel_ratio).to_int_clamped(1, 8192)
  height = (box.height * pixel_ratio).to_int_clamped(1, 8192)
  if canvas.width != width { canvas.width = width }
  if canvas.height != height { canvas.height = height }
}
