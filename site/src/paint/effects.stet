// Passing signs of what has just happened, and of who saw it.
import browser
import math { tau }
import ../camera { Camera, Pixel }
import ../crow { Event }
import ../evening { Evening, News, Reaction }
import ../mind { Lesson }
import ../point { Point }
import ../yard { Spot }
import ./birds
import ./brush { Pen, at, dot, line, oval, scatter, shape }

// News, and how many seconds old it is.
pub data Effect { news: News, age: F64 = 0.0 }

pub const lifetime = 2.0

pub fn paint(pen: Pen, camera: Camera, game: Evening, effect: Effect) {
  progress = effect.age / lifetime
  pen.global_alpha = min(1.0, (1.0 - progress) * 2.5)
  match effect.news {
    :bounced(spot) => puff(pen, camera, spot, progress * 5.0)
    :happened(event, reactions) => {
      if event.what is :meal(_) { ripple(pen, camera, event.spot, progress) }
      for reaction in reactions { react(pen, camera, game, event, reaction, progress) }
    }
    :beaten(loser, _) => {
      head = birds.crown(camera, game.crow(loser))
      brush.label(pen, "caw!", "#1c1b24", head.x, head.y - 20.0 - progress * 14.0, 18.0)
    }
    :first_visit(name) => sparkles(pen, birds.crown(camera, game.crow(name)), progress)
    :buried(_) | :low_sun | :dusk => {}
  }

  pen.global_alpha = 1
}

fn puff(pen: Pen, camera: Camera, spot: Spot, progress: F64) {
  if progress >= 1.0 { return }
  color = "rgb(255 246 210 / {0.6 * (1.0 - progress)})"
  at(
    pen,
    camera.locate(spot),
    () => oval(pen, color, 0.0, 0.0, 8.0 + 24.0 * progress, 3.0 + 8.0 * progress),
  )
}

// A meal's comfort spreads over the lawn round it.
fn ripple(pen: Pen, camera: Camera, spot: Spot, progress: F64) {
  radius = F64(Lesson.own_meal.reach) * 0.6 * progress.sqrt()
  brush.ring(pen, camera, Point.at(spot), radius, "rgb(255 244 190 / {1.0 - progress})", 4.0)
}

fn react(pen: Pen, camera: Camera, game: Evening, event: Event, reaction: Reaction, progress: F64) {
  head = birds.crown(camera, game.crow(reaction.name))
  sign = Pixel { x: head.x, y: head.y - 30.0 - progress * 14.0 }
  match reaction.lesson {
    none => if event.what is :meal(_) | :snatch(_) { badge(pen, sign, "?", "#5d6470") }
    some(:own_startle) => badge(pen, sign, "!", "#d4321f")
    some(:others_startle) => badge(pen, Pixel { ..sign, scale: 0.75 }, "!", "#c9741c")
    some(:own_meal) => heart(pen, Pixel { ..sign, scale: 1.3 })
    some(:others_meal) => {
      glance(pen, Pixel { ..head, y: head.y + 14.0 }, camera.locate(event.spot))
      heart(pen, Pixel { ..sign, scale: 0.85 })
    }
    some(:own_snatch | :others_snatch) => heart(pen, Pixel { ..sign, scale: 0.6 })
    some(:gentle_landing) => {}
  }
}

fn glance(pen: Pen, from: Pixel, to: Pixel) {
  line(pen, "rgb(255 250 220 / 0.55)", 1.5, "M{from.x} {from.y}L{to.x} {to.y}")
}

fn badge(pen: Pen, place: Pixel, mark: Str, color: Str) {
  at(pen, place, () => {
    dot(pen, "#fbf3dc", 0.0, 0.0, 13.0)
    brush.label(pen, mark, color, -1.0, 7.0, 21.0)
  })
}

fn heart(pen: Pen, place: Pixel) {
  outline = "M0 9C-16 -2 -8 -14 0 -5C8 -14 16 -2 0 9Z"
  at(pen, place, () => {
    line(pen, "#fbf3dc", 3.5, outline)
    shape(pen, "#e2603f", outline)
  })
}

fn sparkles(pen: Pen, center: Pixel, progress: F64) {
  for i in 0..22 {
    angle = F64(i) * tau / 22.0
    reach = scatter(i, 1, 90.0, 210.0) * progress.sqrt()
    spark = Pixel {
      x: center.x + reach * angle.cos(),
      y: center.y + 40.0 + reach * angle.sin() * 0.8,
      scale: scatter(i, 2, 0.6, 1.4),
    }

    at(pen, spark, () => shape(pen, "#fff0a8", "M0 -9Q1 -1 9 0Q1 1 0 9Q-1 1 -9 0Q-1 -1 0 -9"))
  }
}

// Leaves drift down from the oak by day, and fireflies come out at dusk.
pub fn paint_air(pen: Pen, camera: Camera, dusk: F64, seconds: F64) {
  for i in 0..6 {
    fall = (seconds / scatter(i, 1, 9.0, 14.0) + F64(i) / 6.0).floor_mod(1.0)
    x = scatter(i, 2, 60.0, 330.0) + fall * 190.0 + 16.0 * (seconds * 1.7 + F64(i)).sin()
    color = "rgb(217 120 44 / {min(1.0, (1.0 - fall) * 6.0)})"
    oval(
      pen,
      color,
      x,
      80.0 + fall * camera.height * 0.33,
      5.0,
      2.4,
      tilt: (seconds * 2.0 + F64(i)).sin(),
    )
  }

  for i in 0..14 {
    strength = (dusk * 3.0 - 2.0) * (seconds * scatter(i, 3, 0.6, 1.2) + F64(i)).sin()
    if dusk < 0.67 or strength <= 0.0 { continue }
    x = scatter(i, 4, 70.0, 1130.0) + 30.0 * (seconds * 0.3 + F64(i)).sin()
    y = camera.height * scatter(i, 5, 0.36, 0.76) + 14.0 * (seconds * 0.5 + F64(i * 2)).cos()
    brush.glow(pen, "244 255 150", strength, x, y, 11.0)
  }
}
