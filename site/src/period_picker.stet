// Chooses how far back a screen looks.
import ../../share/period { Period }

pub view PeriodPicker(edit period: Period) {
  <div class="segmented" role="group" aria-label="Period">
    for choice in Period.all {
      <button aria-pressed={choice == @period} on.click={@period = choice}>{choice.label}</button>
    }
  </div>
}
