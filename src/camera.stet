// The invented camera, which makes frames to try the packer on.
//
// Its sensor has red and green pixels in even rows, and green and blue ones in odd rows. A border
// at the top and left is masked from the light. Readings have photon and circuit noise, and are
// then multiplied by 1.5, so one level in three never occurs. The output has 14 bits.

import math { tau }
import random

pub const max_side = 65_535

const border = 16
const black_level = 340
const white_level = 16_383

// The reading for a light of 1, and how many photons it takes to raise a reading by one.
const full_scale = 10_000.0
const photons_per_step = 4.0
const circuit_noise = 2.5

// How strongly red, green and blue pixels respond to white light.
const response = [0.5, 1.0, 0.65]

// The number of pixels over which the lens spreads an edge.
const blur = 2.5

// The scene is a wall with striped discs in front of it. Distances are in pixels.
type Disc { x: F64, y: F64, radius: F64, light: [F64; 3], wave_x: F64, wave_y: F64, contrast: F64 }

// Returns a PGM file. The same seed gives the same frame.
pub fn shoot(width: Size, height: Size, seed: Int) -> List<u8> {
  require 0 < width <= max_side, 0 < height <= max_side

  discs = arrange_discs(F64(width), F64(height), seed)
  var file = copy "P5\n{width} {height}\n{white_level}\n".bytes
  start = file.size
  file.grow_by(2 * width * height, 0)
  file[start..].parallel_chunks(2 * width, (offset, edit row) => {
    y = offset / (2 * width)
    var rng = random.stream(seed, y + 1)
    in_row = discs.filter(disc => (F64(y) - disc.y).abs() < disc.radius)
    for x in 0..width {
      color = x % 2 + y % 2
      wall = 0.02 + 0.1 * F64(x + y) / F64(width + height)
      light = if x < border or y < border { 0.0 } else { light_at(in_row, wall, x, y, color) }
      row.store_be16(2 * x, read_out(light * response[color], rng.normal()))
    }
  })

  file
}

fn arrange_discs(width: F64, height: F64, seed: Int) -> List<Disc> {
  var rng = random.stream(seed, 0)
  List.filled_by(120, index => {
    is_lamp = index % 20 == 19  // A lamp is brighter than the sensor can measure.
    brightness = if is_lamp { 4.0 } else { 0.02 + 0.8 * rng.float().powi(3) }
    angle = tau * rng.float()
    frequency = tau / (8.0 + 120.0 * rng.float().powi(2))
    Disc {
      x: width * rng.float(),
      y: height * rng.float(),
      radius: (width + height) * (0.01 + 0.09 * rng.float().powi(3)),
      light: [brightness * (0.4 + rng.float()), brightness, brightness * (0.4 + rng.float())],
      wave_x: frequency * angle.cos(),
      wave_y: frequency * angle.sin(),
      contrast: 0.5 * rng.float().powi(2),
    }
  })
}

fn light_at(discs: [Disc], wall: F64, x: Int, y: Int, color: Int) -> F64 {
  require 0 <= color < 3

  var light = wall
  for disc in discs {
    (across, down) = (F64(x) - disc.x, F64(y) - disc.y)
    if across.abs() >= disc.radius { continue }
    cover = (disc.radius - (across * across + down * down).sqrt()) / blur
    if cover <= 0.0 { continue }
    stripes = 1.0 + disc.contrast * (across * disc.wave_x + down * disc.wave_y).sin()
    light += min(cover, 1.0) * (disc.light[color] * stripes - light)
  }

  light
}

// `chance` is drawn from the standard normal distribution.
fn read_out(light: F64, chance: F64) -> u16 {
  signal = light * full_scale
  noise = (signal / photons_per_step + circuit_noise * circuit_noise).sqrt()
  reading = (F64(black_level) + signal + noise * chance).round().to_int_clamped(0, white_level)
  u16(min(reading * 3 / 2, white_level))
}
