// The forecast for the waiting loop, as a bar for each turn.
import ../forecast { Outcome }
import ../hints
import ../words { turn_figure }

pub view ForecastPanel() {
  <section class="forecast-panel" aria-label="Forecast">
    <label>
      <input
        type="checkbox"
        role="switch"
        checked={hints.is_forecasting}
        on.change={hints.set_forecasting(checked)}
      />
      "Forecast the arrow's turn"
    </label>
    <div class="forecast" class.on={hints.is_forecasting}>
      if hints.is_forecasting and hints.outcomes.is_empty() {
        <p>"When a loop is waiting, the turns that it could give show here."</p>
      }
      <div aria-live="polite" aria-atomic="true"><Bars outcomes={hints.outcomes}/></div>
    </div>
  </section>
}

view Bars(outcomes: [Outcome]) {
  most = outcomes.map(it => it.arrangements).max() else return

  <p class="sr-only">"The arrow could turn"</p>
  <ul>
    for outcome in outcomes key outcome.turn {
      <li>
        <b>{turn_figure(outcome.turn)}</b>
        <span class="sr-only">" in "</span>
        <span class="bar" style.height="{2.2 * F64(outcome.arrangements) / F64(most)}rem"></span>
        <small>{outcome.arrangements.with_commas()}</small>
      </li>
    }
  </ul>
  <p class="sr-only">"of the arrangements that fit."</p>
}
