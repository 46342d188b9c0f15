// A key or a pointer can come up without the page hearing of it, and would then go on moving her or
// turning a dial. So wherever that could happen, this file lets go for her.
import ./attention
import ./walking

// While Command is down, a Mac doesn't report that any other key comes up.
pub fn release_keys_under_command(event: KeyEvent) {
  if event.meta { walking.release_keys() }
}

// Another window, or the browser's menu, takes the keyboard. A walk that she asked for goes on.
task release_keys_on_losing_them {
  loop {
    await Window.wait_for(["blur", "contextmenu"])
    walking.release_keys()
  }
}

// The browser can freeze the page when she leaves it, with no blur, and bring it back as it was.
task halt_on_leaving {
  loop {
    await Window.wait_for(["pagehide"])
    walking.halt()
  }
}

// The letter and the guide take the keyboard too, and she doesn't walk on while she reads.
task halt_to_read {
  run while attention.reading is not none

  walking.halt()
}

// Goes beside anything that can be dragged, and draws nothing. It ends the drag whenever she turns
// from the chapel or back to it, be that for another tab or page, the letter or the guide.
pub view DragEnder(on.end) {
  task end_drag {
    restart on attention.is_on_chapel

    on.end()
  }
}
