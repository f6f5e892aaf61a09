// A pot's cranks have knobs of these colors, in this order, and the page calls them by these names.
import shading { Rgb, srgb }

pub table Knob | color: Rgb {
  blue         | srgb(0x38a8ff)
  pink         | srgb(0xff5fb0)
  yellow       | srgb(0xffe14a)
  violet       | srgb(0xa070ff)
  turquoise    | srgb(0x30e8d0)
  red          | srgb(0xff3838)
  silver       | srgb(0xc4d0e0)
}
