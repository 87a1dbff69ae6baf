// How much room the picture has.

// These match the page's width and padding in style.css.
const widest_page = 1440
const page_padding = 32

// About how many pixels wide the picture is on paper.
const paper_width = 800.0

var window_width = Window.size().0
var is_printing = false

pub live picture_width = F64(max(min(@window_width, widest_page) - page_padding, 280))

// A wide picture is shrunk to fit the paper, so its tags are first drawn this much larger.
pub live tag_scale = if @is_printing { max(@picture_width / paper_width, 1.0) } else { 1.0 }

pub fn set_printing(is_on: Bool) { @is_printing = is_on }

task return_from_print {
  loop {
    await Window.wait_for(["afterprint"])
    set_printing(false)
  }
}

task follow_window {
  loop {
    await Window.wait_for(["resize"])
    @window_width = Window.size().0
  }
}
