// The frame in which either picture is zoomed and panned.
import extra/zoomable { Zoom, Zoomable }
import ../state/printing
import ./frame { Frame }

pub view Viewport(label: Str, frame: Frame, edit zoom: Zoom, children: view()) {
  // On paper, only the pictures say which tree has which number, so all of each is printed.
  task show_all_in_print {
    restart on printing.layouts

    @zoom = Zoom.new()
  }

  <Zoomable label={label} zoom={edit @zoom} most={frame.most_zoom()}>children()</Zoomable>
}
