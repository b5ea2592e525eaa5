import ../paint/color { Color }

// A little square of cloth.
pub view Swatch(color: Color) {
  <span
    class="swatch"
    style.background-color="rgb({color.red.round()} {color.green.round()} {color.blue.round()})"
  ></span>
}
