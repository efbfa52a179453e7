import ../pigment { Pigment }

// A round sample of a color.
pub view Swatch(pigment: Pigment) {
  <span
    class="swatch"
    style.background-color="rgb({pigment.hex >> 16} {(pigment.hex >> 8) & 255} {pigment.hex & 255})"
  ></span>
}
