// How much room the picture has.

// These match the page's width and padding in style.css.
const widest_page = 1440
const page_padding = 32

var window_width = Window.size().0

pub live picture_width = F64(max(min(@window_width, widest_page) - page_padding, 280))

task follow_window {
  loop {
    await Window.wait_for(["resize"])
    @window_width = Window.size().0
  }
}
