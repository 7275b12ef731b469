// The woods, brass and light that the box is filled with.
import random

const plank_length = 800
const plank_width = 148

// Wavering lines along a plank. Each ends at the height where it began, so that planks join up.
fn grain(seed: Int, lines: Int) -> Text {
  var rng = random.new(seed), path = ""
  for _ in 0..lines {
    y = rng.between(4, plank_width - 4)
    (bend, sway) = (rng.between(200, 600), rng.between(-7, 7))
    path.add("M0 {y}Q{bend / 2} {y + sway} {bend} {y}T{plank_length} {y}")
  }

  path
}

const broad_grain = grain(1, 12)
const fine_grain = grain(2, 44)
const pale_grain = grain(3, 16)

view Wood(id: Literal, color: Literal, grain_color: Literal) {
  <pattern id={id} x="-400" width={plank_length} height={plank_width} patternUnits="userSpaceOnUse">
    <rect width={plank_length} height={plank_width} fill={color}/>
    <path d={broad_grain} fill="none" stroke={grain_color} stroke-width="6" opacity="0.16"/>
    <path d={fine_grain} fill="none" stroke={grain_color} stroke-width="0.7" opacity="0.42"/>
    <path d={pale_grain} fill="none" stroke="#fff0d0" stroke-width="1.6" opacity="0.07"/>
  </pattern>
}

pub view Materials() {
  <defs>
    <Wood id="maple" color="#e6c995" grain_color="#a87c42"/>
    <Wood id="cherry" color="#c98250" grain_color="#7d3d1b"/>
    <Wood id="walnut" color="#65402a" grain_color="#2c170b"/>
    <Wood id="rosewood" color="#41231a" grain_color="#160906"/>
    <linearGradient id="brass" x2="0.4" y2="1">
      <stop offset="0" stop-color="#fbe7a8"/>
      <stop offset="0.5" stop-color="#d7a648"/>
      <stop offset="1" stop-color="#8d6220"/>
    </linearGradient>
    <linearGradient id="rounding" x2="0" y2="1">
      <stop offset="0" stop-color="#fff" stop-opacity="0.4"/>
      <stop offset="0.1" stop-color="#fff" stop-opacity="0"/>
      <stop offset="0.86" stop-color="#000" stop-opacity="0.04"/>
      <stop offset="1" stop-color="#000" stop-opacity="0.36"/>
    </linearGradient>
    <linearGradient id="polish" x2="1" y2="1">
      <stop offset="0" stop-color="#fff3d6" stop-opacity="0.1"/>
      <stop offset="0.26" stop-color="#fff3d6" stop-opacity="0.2"/>
      <stop offset="0.5" stop-color="#805020" stop-opacity="0.02"/>
      <stop offset="1" stop-color="#150600" stop-opacity="0.36"/>
    </linearGradient>
    <linearGradient id="velvet" x2="0" y2="1">
      <stop offset="0" stop-color="#080d1c"/>
      <stop offset="0.35" stop-color="#22345e"/>
      <stop offset="1" stop-color="#2c4378"/>
    </linearGradient>
    <filter id="soft" x="-20%" y="-20%" width="140%" height="140%">
      <feGaussianBlur stdDeviation="7"/>
    </filter>
  </defs>
}
