// Draws the specks, each as a short streak that lies the way the stew around it has been drawn out.
import gpu
import graphics { RenderPass }
import shading { Quad, Rgb, Vec2, random, smoothstep, sqrt, vec2 }
import ../food/picture { Picture }
import ../rules/lattice { Point, pot_radius }
import ./flow { Swirl }
import ./vegetables { crispness_at }

const speck_radius = 6
const most_stretch = 4.5

pub data Speck { at: Vec2, color: Rgb }

// Each is tinted a little, and below it's nudged, so that the picture looks stippled.
pub fn new(picture: Picture) -> gpu.Buffer<Speck> {
  colors = gpu.Buffer.of(picture.colors)
  var specks = gpu.Buffer.filled_by(colors.size, k => Speck {
    at: Vec2.zero(),
    color: colors.items()[k] * (0.8 + random(3 * k) * 0.36),
  })

  move(edit specks, picture.homes)
  specks
}

// This happens at every notch, and one word for each place is much quicker to send than a record.
pub fn move(edit specks: gpu.Buffer<Speck>, places: [Point]) {
  words =
    gpu.Buffer.of(places.map(place => u32((place.y + pot_radius) * 65536 + place.x + pot_radius)))
  specks.each((k, edit speck) => {
    word = words.items()[k]
    nudge = (vec2(random(3 * k + 1), random(3 * k + 2)) - 0.5) * 4
    speck.at = vec2(F32(word % 65536), F32(word / 65536)) - F32(pot_radius) + nudge
  })
}

// `slack` is the part of a notch by which a paddle is ahead of the specks' exact places.
pub fn draw(
  edit pass: RenderPass,
  specks: gpu.Buffer<Speck>,
  slack: Swirl,
  way_back: gpu.Buffer<Swirl>,
  crispness: F32,
) {
  pass.draw_quads(
    specks,
    :alpha,
    speck => streak(slack.carry(speck.at), way_back, crispness),
    (pixel, speck) => speck.color.with_alpha(smoothstep(0.5, 0.3, (pixel.uv - 0.5).length())),
  )
}

fn streak(at: Vec2, way_back: gpu.Buffer<Swirl>, crispness: F32) -> Quad {
  (along, factor) = flow.stretch(way_back, at)
  length = min(factor, most_stretch)
  radius = speck_radius * smoothstep(0.6, 0.2, crispness_at(at, crispness))
  Quad {
    center: at,
    across: along * (radius * length),
    down: along.perpendicular() * (radius / sqrt(length)),
  }
}
