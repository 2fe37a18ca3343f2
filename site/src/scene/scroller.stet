// The window on the hill, with signs that show which way there's more of it.
import browser
import icons { Icon }

// A gap this small hides no plot, and a zoomed page may never scroll the last pixel.
const slack = 8.0

pub view Scroller(children: view()) {
  var has_more_left = false
  var has_more_right = false

  // Only a narrow window scrolls, as scroller.css has it.
  task follow_scrolling {
    await next_draw()
    loop {
      while not Window.matches_media("(width < 900px)") { await Window.wait_for(["resize"]) }
      box = scroller()
      @has_more_left = box.scroll_left > slack
      @has_more_right = F64(box.scroll_width - box.client_width) - box.scroll_left > slack
      await race(() => { _ = await box.next_scroll() }, () => await Window.wait_for(["resize"]))
    }
  }

  <div class="scroller">children()</div>

  // The keys don't need these, since the picture follows their aim.
  <div class="more left">
    if @has_more_left {
      <button tabindex="-1" aria-label="More to the left" on.click={slide(-1.0)}>
        <Icon name={icons.chevron_left}/>
        "More"
      </button>
    }
  </div>
  <div class="more right">
    if @has_more_right {
      <button tabindex="-1" aria-label="More to the right" on.click={slide(1.0)}>
        "More"
        <Icon name={icons.chevron_right}/>
      </button>
    }
  </div>
}

fn scroller() -> HTMLDivElement { document.element("div.scroller") }

fn slide(direction: F64) {
  scroller().scroll_by(0.7 * direction * F64(scroller().client_width), 0)
}
