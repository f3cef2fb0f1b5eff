// Forecast's switch.
import ../forecast

pub view Switch() {
  <label class="forecast-switch" data-tip="Marks where the piece that you pick would do better">
    <input
      type="checkbox"
      role="switch"
      checked={forecast.is_on}
      on.change={forecast.turn_on(checked)}
    />
    "Forecast"
  </label>
}
