// The line with the clock and the next camp.
import ../game
import ../rules/progress { progress }
import ../rules/report

// A screen reader reads a timer when it's asked to, and doesn't announce its changes.
pub view ProgressLine() {
  live now = progress(game.climb)

  <div class="progress-line glass" role="timer" aria-live="off">
    <b>{report.clock(@now.seconds)}</b>
    " · "
    <span>{report.next_camp(@now)}</span>
  </div>
}
