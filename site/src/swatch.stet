// A patch of color on the page, which lets a key share its colors with the shaders.

pub view Swatch(color: u32, ...span) {
  <span style.background-color="rgb({color >> 16} {(color >> 8) & 255} {color & 255})" ...></span>
}
