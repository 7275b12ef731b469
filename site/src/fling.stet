// A finger that comes down on a page that's still moving is there to scroll, or to stop it.
import browser

pub live is_under_way = glide.running

// Not every browser says when scrolling has ended, so this also ends by itself.
action glide() {
  restart if running

  await sleep(100ms)
}

// Only a hand on the screen can fling the page.
task watch {
  await Window.wait_for(["touchstart"])
  window.on_scroll(_ => glide())
  window.on_scrollend(_ => glide.stop())
}
