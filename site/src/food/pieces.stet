// One pea, one slice of carrot or one grain of rice, at its place in a picture.
import shading { Rgb, Vec2, Vec3, saturate, sqrt, vec2 }
import ./ingredients { Ingredient }
import ./light

// `facing` is the direction of its length, and `size` is half of that length.
pub data Piece { ingredient: Ingredient, at: Vec2, facing: Vec2, size: F32, seed: F32 }

fn Piece.local(self, at: Vec2) -> Vec2 { (at - @at).rotate(vec2(@facing.x, -@facing.y)) / @size }

// Roughly the distance to its outline in the pot's units, which is negative inside it.
pub fn Piece.outside(self, at: Vec2) -> F32 { @ingredient.outside(@local(at)) * @size }

// No part of it is farther from its center than this.
pub fn Piece.extent(self) -> F32 { @size * 1.2 }

// A piece is flat on top, and curves down to its outline.
fn Piece.normal(self, at: Vec2) -> Vec3 {
  here = @outside(at)
  outward = vec2(@outside(at + vec2(0.5, 0)) - here, @outside(at + vec2(0, 0.5)) - here)
  tilt = saturate(1 + here / (@ingredient.bevel * @size)) * 0.92
  Vec3.of(outward.normalize_or_zero() * tilt, sqrt(1 - tilt * tilt))
}

pub fn Piece.color_at(self, at: Vec2) -> Rgb {
  light.shade(@ingredient.color(@local(at), @seed), @normal(at), @ingredient.gloss)
}
