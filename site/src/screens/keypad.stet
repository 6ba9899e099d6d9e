import icons { Icon }
import widgets/shortcuts { KeyCaps }
import ../rules/walk { Mark, Score }

pub view Keypad(
  chosen: Mark?,
  can_go_back: Bool,
  can_skip_plot: Bool,
  on.mark: Mark,
  on.skip_plot,
  on.back,
  on.forward,
) {
  <div class="keypad">
    for score in 1..=9 {
      mark = Mark.scored(Score(score))
      <button
        class="plain key score-{score}"
        aria-label="Score {score}"
        aria-pressed={chosen == mark}
        on.click={on.mark(mark)}
      >
        "{score}"
      </button>
    }
    <button disabled={not can_go_back} on.click={on.back()}>
      <Icon name={icons.arrow_left}/>"Back"
    </button>
    <button on.click={on.mark(:skipped)}>"Skip"</button>
    <button on.click={on.forward()}>"Next"<Icon name={icons.arrow_right}/></button>
    if can_skip_plot {
      <button class="skip-plot" on.click={on.skip_plot()}>"Skip plot"</button>
    }
  </div>
  <p class="hints muted wide-only">
    <KeyCaps keys="1"/>" to "<KeyCaps keys="9"/>" score, "<KeyCaps keys="s"/>" skips, and "
    <KeyCaps keys="left"/>" "<KeyCaps keys="right"/>" move."
  </p>
}
