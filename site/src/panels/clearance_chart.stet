// One bar for each year's clearance, against the limit. A bar shows its year in the picture.
import ../rules/clearance { Corridor }
import ../rules/meters { exact }
import ../rules/tree { Tree }
import ../state/viewing

pub view ClearanceChart(tree: Tree, corridor: Corridor) {
  live readings = List.filled_by(viewing.last_year + 1, year => corridor.reading_in(tree, year))
  live tallest = 1.2 * exact(max(@readings[0].clearance, corridor.limit))

  <h3>"Clearance each year, if it's left alone"</h3>
  <div class="chart" role="group" aria-label="Clearance each year">
    for year, reading in @readings key year {
      <button
        class="plain"
        class.inside={corridor.is_inside(reading)}
        aria-label="Year {year}: {reading.clearance} m"
        aria-pressed={viewing.year == year}
        data-tip="{reading.clearance} m"
        on.click={viewing.show_year(year)}
      >
        <span class="bar" style.height="{100.0 * exact(reading.clearance) / @tallest}%"></span>
        <span class="year">"{year}"</span>
      </button>
    }
    <div class="limit" style.bottom="{100.0 * exact(corridor.limit) / @tallest}%">
      <span>"Limit {corridor.limit} m"</span>
    </div>
  </div>
}
