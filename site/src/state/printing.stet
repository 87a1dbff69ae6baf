// Laying the page out for paper, whether the page or the browser asks to print it.
import ./screen

// About how many pixels wide the picture is on paper.
const paper_width = 800.0

var is_printing = false

// How many times it's been laid out for paper. The pictures zoom out at each.
pub var layouts = 0

// A wide picture is shrunk to fit the paper, so its tags are first drawn this much larger.
pub live tag_scale = if @is_printing { max(screen.picture_width / paper_width, 1.0) } else { 1.0 }

fn lay_out_for_paper() {
  @is_printing = true
  @layouts += 1
}

task prepare_for_print {
  loop {
    await Window.wait_for(["beforeprint"])
    lay_out_for_paper()
  }
}

task return_from_print {
  loop {
    await Window.wait_for(["afterprint"])
    @is_printing = false
  }
}

// When it's the page that asks to print, prepare_for_print can't redraw in time.
pub action print() {
  skip if running

  lay_out_for_paper()
  await next_draw()
  Window.print()

  // That task only hears of this print now that it's over, so let it finish first.
  await next_draw()
  @is_printing = false
}
