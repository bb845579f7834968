// Keeps the page as long as the part that's in the window. Otherwise a panel that shrinks at the
// end of the page would scroll it back, and drop the map under the pointer.
import page

pub view Footing() {
  var depth = 0.0

  task follow_scrolling {
    loop {
      await Window.wait_for(["scroll"])
      whole = page.rect("html") else panic("every page has a root")

      // Some browsers bounce past the end, which mustn't make the page any longer.
      @depth = min(F64(Window.size().1) - whole.y, max(@depth, whole.height))
    }
  }

  task start_afresh {
    loop {
      await Window.wait_for(["resize"])
      @depth = 0.0
    }
  }

  <div class="footing" style.height="{@depth}px"></div>
}
