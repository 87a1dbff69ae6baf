// The controls that choose which year and which condition the picture shows.
import icons { Icon }
import ../rules/clearance { Corridor }
import ../rules/meters
import ../rules/wording
import ../state/document
import ../state/viewing

pub view Conditions(corridor: Corridor) {
  <div class="conditions" role="group" aria-label="Condition shown">
    for i, hanging in corridor.hangings key i {
      <button
        class="plain"
        aria-pressed={viewing.condition == i}
        on.click={viewing.show_condition(i)}
      >
        <b>{hanging.condition.name}</b>
        <small>
          "{hanging.condition.celsius} °C · sags {meters.nearest(hanging.wire.sag())} m"
          if hanging.condition.swing > 0 { " · swings {hanging.condition.swing}°" }
        </small>
      </button>
    }
  </div>
}

pub view Timeline() {
  live survey = document.current
  live start: Text = if document.dates.is_old() { "{@survey.year}" } else { "Now" }

  <div class="timeline">
    if viewing.play.running {
      <button class="primary play" on.click={viewing.play.stop()}>
        <Icon name={icons.square}/>"Stop"
      </button>
    } else {
      <button class="primary play" on.click={viewing.play()}>
        <Icon name={icons.play}/>"Play"
      </button>
    }
    <div class="years">
      <input
        type="range"
        aria-label="Year shown"
        min="0"
        max={viewing.last_year}
        value={viewing.year}
        on.input={viewing.show_year(value)}
      />
      <ol aria-hidden="true">
        for year in 0..=viewing.last_year {
          <li class.visit={year == @survey.visit}>
            if year == 0 { {@start} } else if year == @survey.visit { "Visit" } else { "{year}" }
          </li>
        }
      </ol>
    </div>
    <p class="moment" role="status">
      <b>
        "Year {viewing.year} · {@survey.year + viewing.year}"
        if viewing.is_trimmed { ", after trimming" }
      </b>
      <Intruders/>
    </p>
    <label class="trimmed">
      <input
        type="checkbox"
        role="switch"
        checked={viewing.is_trimmed}
        on.change={viewing.show_trimmed(checked)}
      />
      "After trimming"
    </label>
  </div>
}

view Intruders() {
  if document.corridor is none {
    <small>"No wire to measure to"</small>
  } else if viewing.intruders.is_empty() {
    <small>"No tree is inside the limit"</small>
  } else {
    <small class="danger">
      "Inside the limit: {viewing.intruders.map(wording.tag).join(", ")}"
    </small>
  }
}
