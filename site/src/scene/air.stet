// The things that show the wind.
import ../rules/village { Village, columns }
import ../rules/wind { Gust }
import ./layout { floor_y, plot_x, row_height, scatter, string_y }

pub view Streaks(gust: Gust) {
  live spread = gust.wind.reach * row_height

  <g class="gust" style.animation-duration="{(gust.wind.time_per_plot * columns).ms()}ms">
    for i in 0..gust.wind.reach + 3 {
      y = string_y(gust.row) - @spread + 2 * @spread * i / (gust.wind.reach + 2) + 14
      <g transform="translate({-scatter(gust.id % 100 + i, 70)} {y})">
        <path class="streak" d="M-130 0q30-8 60-1t58-1c14-4 13-19 2-19c-8 0-10 9-4 11"/>
        <path class="leaf" d="M-40 18q6-7 12 0q-6 6-12 0"/>
      </g>
    }
  </g>
}

pub view Smoke(village: Village) {
  for column, plot in village.plots key column {
    if plot.chimney == 0 { continue }
    <g transform="translate({plot_x(column)} {floor_y(plot.top_row() + 1)})">
      for puff in 0..4 {
        <circle class="puff" r="4" style.animation-delay="{-puff * 1250 - column * 90}ms"/>
      }
    </g>
  }
}
