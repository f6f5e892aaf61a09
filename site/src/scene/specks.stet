// Draws the specks, each as a short streak that lies the way the stew around it has been drawn out.
import gpu
import graphics { RenderPass }
import shading { Quad, Rgb, Vec2, random, smoothstep, sqrt, vec2 }
import ../food/picture { position }
import ../rules/lattice { Point }
import ./flow { Swirl }
import ./vegetables { crispness_at }

const speck_radius = 4.7
const most_stretch = 6

pub data Speck { at: Vec2, color: Rgb }

// Each is nudged and tinted a little, so that the picture looks stippled and not like a grid.
pub fn upload(places: [Point], colors: [Rgb]) -> gpu.Buffer<Speck> {
  plain = List.filled_by(places.size, k => Speck { at: position(places[k]), color: colors[k] })
  var specks = gpu.Buffer.of(plain)
  specks.each((k, edit speck) => {
    speck.at += (vec2(random(3 * k), random(3 * k + 1)) - 0.5) * 3.2
    speck.color *= 0.8 + random(3 * k + 2) * 0.36
  })

  specks
}

// `slack` is the part of a notch by which a paddle is ahead of the specks' exact places.
pub fn draw(
  edit pass: RenderPass,
  specks: gpu.Buffer<Speck>,
  slack: Swirl,
  way_back: gpu.Buffer<Swirl>,
  crispness: F32,
) {
  pass.draw_quads(
    specks,
    :alpha,
    speck => streak(slack.carry(speck.at), way_back, crispness),
    (pixel, speck) => speck.color.with_alpha(smoothstep(0.5, 0.3, (pixel.uv - 0.5).length())),
  )
}

fn streak(at: Vec2, way_back: gpu.Buffer<Swirl>, crispness: F32) -> Quad {
  (along, factor) = flow.stretch(way_back, at)
  length = min(factor, most_stretch)
  radius = speck_radius * smoothstep(0.6, 0.2, crispness_at(at, crispness))
  Quad {
    center: at,
    across: along * (radius * length),
    down: along.perpendicular() * (radius / sqrt(length)),
  }
}
