// Whether the plan is on its way to paper, which has no button to show more boils.
import browser { window }

pub var is_under_way = false

// The browser's own Print gives the page time to redraw after this event.
task follow_browser {
  window.on_beforeprint(_ => @is_under_way = true)
  window.on_afterprint(_ => @is_under_way = false)
}

// A print that the page asks for doesn't, so every boil has to be drawn first.
pub action print_plan() {
  skip if running

  await draw_every_boil()
  Window.print()
}

fn draw_every_boil() {
  @is_under_way = true
  await next_draw()
}
