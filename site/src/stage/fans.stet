// Paints the six hundred fans, who are too many to animate as SVG.
import browser
import math { tau }
import ../colors { mix, white }
import ../play
import ../rules/bowl { Point }
import ../rules/fan { Fan, full_fervor }
import ../rules/seating

const ms_to_stand = 140.0

// The glow is a tiny picture of the singers, which the browser stretches into a blur.
const glow_scale = 0.05

pub view Fans() {
  <canvas class="glow" id="glow" width="52" height="40" aria-hidden="true"></canvas>
  <canvas class="fans" aria-hidden="true" on.mount={await animate(element)}></canvas>
}

fn animate(canvas: HTMLCanvasElement) {
  pen = canvas.get_context("2d") else return
  glow_pen = document.element("canvas#glow").get_context("2d") else return

  // Each fan's goes from 0 while they sit in silence, to 1 while they stand and sing.
  var risen = List.filled(seating.attendance, 0.0)
  var last_frame = await Window.next_frame()
  loop {
    now = await Window.next_frame()
    rise_or_sit(edit risen, (now - last_frame) / ms_to_stand)
    last_frame = now
    is_still = Window.matches_media("(prefers-reduced-motion: reduce)")
    paint_fans(pen, risen, if is_still { 0.0 } else { now / 1000.0 })
    paint_glow(glow_pen, risen)
  }
}

fn rise_or_sit(edit risen: [F64], step: F64) {
  for seat, fan in play.game.crowd.fans {
    change = if fan.voice.sung is none { -step } else { step }
    risen[seat] = (risen[seat] + change).clamp(0.0, 1.0)
  }
}

fn paint_fans(pen: CanvasRenderingContext2D, risen: [F64], seconds: F64) {
  clear(pen, fit_to_screen(pen.canvas))
  pen.line_cap = :round
  pen.line_join = :round
  pen.line_width = 2.6
  for seat, fan in play.game.crowd.fans {
    place = seating.places[seat]

    // Fervent fans bounce, in a wave that runs round the bowl.
    bounce = max(0.0, ((seconds * 1.6 - place.turn * 6.0) * tau).sin())
    lift = risen[seat] * (2.0 + 5.0 * bounce * excitement(fan))
    at = Point { ..place.point, y: place.point.y + 2.0 - lift }
    is_chanting = play.game.recital is some(recital) and recital.chanters[seat]
    paint_fan(pen, fan, at, risen[seat], is_chanting)
  }
}

fn paint_fan(pen: CanvasRenderingContext2D, fan: Fan, at: Point, risen: F64, is_chanting: Bool) {
  brightness = (risen * 100.0).to_int_clamped(0, 100)
  shirt = mix(colors.silent, colors.of_pitch(fan.voice.wanted), brightness)
  pen.fill_style = "{shirt}"
  pen.begin_path()
  pen.ellipse(at.x, at.y + 9.0, 6.8, 10.5, 0, tau / 2.0, tau)
  pen.fill()

  arms = if is_chanting { 1.0 } else { risen * min(1.0, 3.0 * excitement(fan)) }
  if arms > 0.0 {
    pen.stroke_style = "{shirt}"
    pen.begin_path()
    pen.move_to(at.x - 4.0 - 4.5 * arms, at.y + 4.0 - 12.0 * arms)
    pen.line_to(at.x - 4.5, at.y + 3.0)
    pen.line_to(at.x + 4.5, at.y + 3.0)
    pen.line_to(at.x + 4.0 + 4.5 * arms, at.y + 4.0 - 12.0 * arms)
    pen.stroke()
  }

  pen.fill_style = "{mix(shirt, white, 4 + brightness / 3)}"
  pen.begin_path()
  pen.arc(at.x, at.y - 4.5, 3.9, 0, tau)
  pen.fill()

  // A chanter holds up a scarf, even while they're silent.
  if is_chanting {
    pen.fill_style = "{white}"
    pen.fill_rect(at.x - 8.5, at.y - 13.0, 17, 4.5)
  }
}

fn paint_glow(pen: CanvasRenderingContext2D, risen: [F64]) {
  clear(pen, glow_scale)
  for seat, fan in play.game.crowd.fans {
    point = seating.places[seat].point
    pen.global_alpha = risen[seat] * (0.16 + 0.3 * excitement(fan))
    pen.fill_style = "{colors.of_pitch(fan.voice.wanted)}"
    pen.fill_rect(point.x - 14.0, point.y - 14.0, 28, 28)
  }
}

fn excitement(fan: Fan) -> F64 { F64(fan.fervor) / F64(full_fervor) }

// Gives the canvas a pixel for each of the screen's, and returns how many there are to a plan unit.
fn fit_to_screen(canvas: HTMLCanvasElement) -> F64 {
  scale = F64(canvas.client_width) * window.device_pixel_ratio / bowl.width
  width = (bowl.width * scale).to_int_clamped(1, 8192)
  if canvas.width != width {
    canvas.width = width
    canvas.height = (bowl.height * scale).to_int_clamped(1, 8192)
  }

  scale
}

fn clear(pen: CanvasRenderingContext2D, scale: F64) {
  pen.reset_transform()
  pen.scale(scale, scale)
  pen.clear_rect(0, 0, bowl.width, bowl.height)
}
