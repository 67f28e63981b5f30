// A note's text with its shared passages shaded, and the key to the shades.

import ../rules/shading { Stretch }

pub view Shaded(stretches: [Stretch]) {
  for at, stretch in stretches key at {
    <span class="shade-{stretch.shade.name}" class.slip={stretch.is_slip}>{stretch.text}</span>
  }
}

pub view Legend() {
  <p class="legend">
    "Also in"
    <span class="shade-one_note">"one other note"</span>
    <span class="shade-several_notes">"several"</span>
    <span class="shade-sibling">"a sibling’s"</span>
  </p>
}
