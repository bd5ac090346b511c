// The canvas.
import browser
import ./draw/camera { Camera }
import ./draw/picture { Picture }
import ./session

pub var camera = Camera {}

pub view Sea() {
  <canvas id="sea" role="img" aria-label="The seabed" on.mount={await animate(element)}></canvas>
}

fn animate(canvas: HTMLCanvasElement) {
  pen = canvas.get_context("2d") else return
  loop {
    now = await Window.next_frame()
    pixel_ratio = min(window.device_pixel_ratio, 2.0)
    fit(canvas, pixel_ratio)
    picture.draw(
      pen,
      Picture {
        layout: session.layout,
        survey: session.survey,
        glimpses: session.glimpses,
        camera: @camera,
        time: now / 1000.0,
      },
      pixel_ratio,
    )
  }
}

fn fit(canvas: HTMLCanvasElement, pixel_ratio: F64) {
  box = canvas.get_bounding_client_rect()
  @camera = Camera(box.width, box.height)
  width = (box.width * pixel_ratio).to_int_clamped(1, 8192)
  height = (box.height * pixel_ratio).to_int_clamped(1, 8192)
  if canvas.width != width { canvas.width = width }
  if canvas.height != height { canvas.height = height }
}
