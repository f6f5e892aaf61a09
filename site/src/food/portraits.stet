// Pictures of things. The pot's center is (0, 0), its radius is 1000, and y runs down.
import math { pi, tau }
import shading { Vec2, abs, cos, direction, sin, vec2 }
import ./plating { Plate }

const sides: [F32; 2] = [-1, 1]

fn is_in_oval(at: Vec2, middle: Vec2, half_width: F32, half_height: F32) -> Bool {
  ((at - middle) / vec2(half_width, half_height)).length() < 1
}

fn eye(edit plate: Plate, at: Vec2, radius: F32) {
  plate.heap(:rice, at, radius)
  plate.put(:olive, at, scale: radius / 90)
}

pub fn face(edit plate: Plate) {
  plate.fill(:pea, at => at.length() > 760 and at.y > -180)
  plate.trail(:baton, 25, t => direction(-0.35 - t * 2.44) * 780, scale: 1.5, slant: pi / 2)
  for side in sides {
    eye(edit plate, vec2(side * 280, -220), 185)
    plate.put(:carrot, vec2(side * 560, 130), scale: 1.6)
  }

  plate.put(:carrot, vec2(0, 90), scale: 1.35)
  plate.fill(:rice, at => is_in_oval(at, vec2(0, 300), 380, 300) and at.y > 320)
  plate.trail(:pea, 17, t => direction(t * pi) * vec2(420, 330) + vec2(0, 310))
}

pub fn fish(edit plate: Plate) {
  plate.fill(:pea, at => at.y > 600 + sin(at.x / 110) * 60)
  plate.fill(:rice, at => at.y < -660 + sin(at.x / 90) * 50)
  plate.trail(
    :baton,
    9,
    t => vec2(400, 0) + direction(t * 1.6 - 0.8) * 300,
    scale: 1.7,
    slant: pi / 2,
  )
  for side in sides {
    plate.line(
      :basil,
      4,
      vec2(-200, side * 420),
      vec2(190, side * 340),
      scale: 1.3,
      slant: side * 1.1,
    )
  }

  // The scales overlap from the tail to the head.
  for column, count in [1, 2, 3, 4, 5, 6, 5] {
    (x, half) = (440 - F32(column) * 120, F32(count - 1) * 62)
    plate.line(:carrot, count, vec2(x, -half), vec2(x, half))
  }

  plate.fill(:rice, at => is_in_oval(at, vec2(-200, 0), 560, 350) and at.x < -350)
  plate.put(:olive, vec2(-530, -80), scale: 1.5)
  plate.put(:tomato, vec2(-760, 50), scale: 0.7)
  plate.trail(:pea, 4, t => vec2(t * t * 150 - 850, -110 - t * 390))
}

pub fn snail(edit plate: Plate) {
  plate.fill(:pea, at => at.y > 620)
  plate.fill(
    :rice,
    at => is_in_oval(at, vec2(0, 460), 780, 130) or is_in_oval(at, vec2(-600, 150), 170, 380),
  )
  for side in sides {
    tip = vec2(side * 130 - 600, -480)
    plate.line(:corn, 5, vec2(side * 50 - 600, -220), tip)
    eye(edit plate, tip, 85)
  }

  shell = vec2(170, -90)
  plate.trail(:carrot, 40, t => shell + coil(t, 0), scale: 0.95)
  plate.trail(:pea, 46, t => shell + coil(0.08 + t * 0.92, 122))
  plate.put(:beet, shell)
  plate.put(:tomato, vec2(-640, 20), scale: 0.7)
  plate.trail(:basil, 9, t => direction(t * 2.1 - 2) * 850)
}

// A spiral along which `t` moves at an even pace, drawn `inset` nearer to its center.
fn coil(t: F32, inset: F32) -> Vec2 {
  reach = (0.03 + t).sqrt()
  direction(reach * 2.1 * tau + 1) * (reach * 520 - inset)
}

pub fn sailboat(edit plate: Plate) {
  plate.fill(:pea, at => at.y > 480 + sin(at.x / 100) * 45)
  plate.trail(:rice, 40, t => vec2(t * 1400 - 700, 720 + sin(t * 14 - 7) * 45), scale: 1.2)
  plate.fill(:rice, at => at.x > 60 and at.y < 130 and at.y > at.x * 1.3 - 820)
  plate.fill(:corn, at => at.x < -60 and at.y < 130 and at.y > at.x * -1.2 - 640)
  plate.line(:baton, 5, vec2(0, 150), vec2(0, -740), scale: 1.1)
  plate.put(:basil, vec2(120, -830), angle: 0)
  plate.line(:carrot, 7, vec2(-450, 420), vec2(450, 420))
  plate.line(:carrot, 10, vec2(-670, 280), vec2(670, 280))

  sun = vec2(-560, -460)
  plate.ring(:baton, 12, sun, 175, scale: 0.5)
  plate.put(:tomato, sun, scale: 1.3)
  plate.line(:mushroom, 3, vec2(500, -620), vec2(790, -200), slant: -2.5)
}

pub fn butterfly(edit plate: Plate) {
  for side in sides {
    (upper, lower) = (vec2(side * 450, -250), vec2(side * 370, 410))
    plate.ring(:pea, 24, lower, 275)
    plate.heap(:rice, lower, 225)
    plate.put(:tomato, lower, scale: 1.3)
    plate.ring(:pea, 33, upper, 375)
    plate.ring(:carrot, 10, upper, 255, scale: 0.95)
    plate.ring(:corn, 15, upper, 140)
    plate.put(:beet, upper, scale: 1.25)
    plate.trail(:rice, 9, t => vec2(side * (30 + t * t * 220), -470 - t * 370), scale: 1.1)
    plate.put(:tomato, vec2(side * 280, -840), scale: 0.7)
    plate.put(:basil, vec2(side * 800, 270), angle: pi / 2 - side * 1.2)
  }

  plate.put(:basil, vec2(0, 810), scale: 1.3, angle: pi / 2)
  plate.line(:mushroom, 9, vec2(0, 520), vec2(0, -370))
}

pub fn tree(edit plate: Plate) {
  plate.fill(:rice, at => at.y > 700 - cos(at.x / 300) * 50)
  for column in -2..=2 {
    x = F32(column) * 50
    plate.trail(:baton, 4, t => vec2(x * (1 + t * t * 0.9), 130 + t * 520))
  }

  crown = vec2(0, -320)
  plate.trail(:basil, 26, t => crown + direction(2 + t * 5.42) * vec2(690, 500), slant: -pi / 2)
  plate.fill(:pea, at => is_in_oval(at, crown, 670, 480))
  plate.trail(:tomato, 8, t => crown + direction(t * 5.5 + 0.3) * vec2(480, 310))
  plate.ring(:carrot, 3, crown, 130, scale: 0.85)
  for side in sides {
    plate.put(:mushroom, vec2(side * 400, 570), scale: 1.3, angle: -pi / 2)
    plate.put(:mushroom, vec2(side * 660, 430), scale: 1.5, angle: side * 0.4 - pi / 2)
  }
}

pub fn owl(edit plate: Plate) {
  plate.fill(:pea, at => at.length() > 840)
  plate.fill(:rice, at => is_in_oval(at, vec2(0, 260), 400, 400))
  for row in 0..3 {
    half = 240 - F32(row) * 80
    y = 170 + F32(row) * 150
    plate.line(:mushroom, 4 - row, vec2(-half, y), vec2(half, y), scale: 0.85, slant: pi / 2)
  }

  plate.line(:baton, 5, vec2(-440, 720), vec2(440, 720), scale: 1.1)
  for side in sides {
    plate.trail(:carrot, 6, t => vec2(side * (430 + sin(t * 2) * 190), 530 - t * 570), scale: 1.35)
    plate.put(:basil, vec2(side * 440, -620), scale: 1.5, angle: side * 0.6 - pi / 2)
    plate.ring(:baton, 22, vec2(side * 280, -290), 235, scale: 0.6)
    eye(edit plate, vec2(side * 280, -290), 175)
    plate.line(:corn, 3, vec2(side * 110, 690), vec2(side * 230, 690), scale: 1.2, slant: pi / 2)
  }

  plate.fill(:corn, at => at.y > -130 and at.y < 70 - abs(at.x) * 2, scale: 0.8)
}

pub fn cat(edit plate: Plate) {
  plate.fill(:pea, at => at.y > -300 and not is_in_oval(at, vec2(0, 70), 790, 650))
  plate.trail(
    :basil,
    5,
    t => vec2(0, -620) + direction(-0.3 - t * 2.54) * 210,
    scale: 1.2,
    slant: pi / 2,
  )
  plate.heap(:corn, vec2(0, -620), 115, scale: 0.8)
  for side in sides {
    for row in 0..3 {
      (middle, half) =
        (vec2(side * (560 - F32(row) * 60), F32(row) * 115 - 660), vec2(side * 65, 35) * F32(row))
      plate.line(:carrot, row + 1, middle - half, middle + half)
    }

    plate.put(:beet, vec2(side * 480, -500), scale: 0.85)
  }

  plate.fill(:carrot, at => is_in_oval(at, vec2(0, 70), 620, 480), scale: 0.6)
  plate.trail(:carrot, 34, t => vec2(0, 70) + direction(t * tau) * vec2(630, 490), scale: 0.9)
  plate.fill(:carrot, at => is_in_oval(at, vec2(0, 70), 560, 420), scale: 0.9)
  for side in sides {
    plate.heap(:pea, vec2(side * 290, -90), 160, scale: 0.7)
    plate.put(:olive, vec2(side * 290, -90), scale: 1.7)
    plate.heap(:rice, vec2(side * 130, 290), 160)
    for whisker in -1..=1 {
      (root, tip) =
        (vec2(side * 300, 280 + F32(whisker) * 50), vec2(side * 820, 250 + F32(whisker) * 170))
      plate.line(:rice, 10, root, tip, scale: 1.15)
    }
  }

  plate.put(:beet, vec2(0, 160), scale: 0.9)
  plate.trail(:tomato, 7, t => direction(1 + t * 1.14) * 760)
}
