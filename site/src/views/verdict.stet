import icons { Icon }
import ../rules/breaches
import ../state/shown_week
import ../state/store
import ./words

// Says whether the booked children keep the limits on every checked date.
pub view Verdict() {
  live breach = breaches.first_breach(store.forecast)

  <div class="verdict" class.broken={@breach is not none}>
    <Icon name={if @breach is none { icons.shield_check } else { icons.triangle_alert }}/>
    <p role="status">
      if @breach is some(breach) {
        "Over {words.limit(breach)} on {words.breach_time(breach)}."
      } else {
        "Every quarter hour is within your limits through {words.date(store.period.last)}."
      }
    </p>
    if @breach is some(breach) {
      <button class="link" on.click={shown_week.reveal_day(breach.day)}>"Show me"</button>
    }
  </div>
}
