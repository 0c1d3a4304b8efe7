// An unsteady finger often taps twice, and the second tap lands on whatever the first one opened.

// It's up for the first half second of the view that has it, whose buttons are inert meanwhile.
pub helper bounce_guard() {
  pub var is_up = true

  task lower {
    await sleep(500ms)
    @is_up = false
  }
}
