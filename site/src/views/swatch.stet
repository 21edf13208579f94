import ../paint/colors
import ../rules/shade { Shade }

pub view Swatch(shade: Shade) {
  live color = colors.of_shade(shade)

  <span
    class="swatch"
    style.background-color="rgb({@color.red} {@color.green} {@color.blue})"
  ></span>
}
