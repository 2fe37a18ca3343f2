// The hill, and the country behind it. It runs on past the picture's edges, to fill a wide window.
import ../rules/village { Village }
import ./layout { floor_y, plot_x, scatter }

pub view Land(village: Village) {
  live outline = hill_outline(village)

  <g class="painted">
    for offset in [-2560, -1280, 0, 1280, 2560] {
      <g transform="translate({offset} 0)">
        <path
          class="far"
          d="M0 330Q70 290 130 305T270 270Q330 225 380 262T500 310Q560 330 640 285T770 262Q830 215 890 255T1030 290Q1110 262 1170 310T1281 330V640H0Z"
        />
        <path
          class="middle"
          d="M0 400Q120 340 260 385T520 400Q640 425 760 380T1020 385T1281 400V640H0Z"
        />
        <path class="near" d="M0 470Q200 420 400 470T720 485T1000 455T1281 470V640H0Z"/>
      </g>
    }
    for column, plot in village.plots key column {
      if scatter(column, 4) != 0 {
        <Tree
          x={plot_x(column) + 18 - scatter(column, 7)}
          y={floor_y(plot.ground) + 20}
          seed={column}
        />
      }
    }
    for terrace in 0..6 {
      <path
        class="terrace-{terrace}"
        d={@outline}
        transform="translate(0 {terrace * terrace * 5 + terrace * 9})"
      />
    }
    <path class="tufts" d={specks(village, 0, "l-2-5m2 5v-7m0 7l3-5")}/>
    <path class="flowers" d={specks(village, 500, "h0.1")}/>
  </g>
}

view Tree(x: Int, y: Int, seed: Int) {
  <g transform="translate({x} {y}) scale({0.85 + F64(scatter(seed, 5)) / 12.0})">
    if scatter(seed + 3, 2) == 0 {
      <path class="cypress" d="M-4 24C-14-16-7-44 0-66C7-44 14-16 4 24Z"/>
    } else {
      <path class="trunk" d="M-2 24V-30h4V24Z"/>
      <path class="olive" d="M-11-24a10 10 0 0 1-3-19a14 14 0 0 1 27-2a11 11 0 0 1-2 21Z"/>
    }
  </g>
}

// A curve that rounds off the steps between the plots.
fn hill_outline(village: Village) -> Text {
  levels = village.plots.map(plot => floor_y(plot.ground))
  (first, last) = (levels[0], levels[levels.size - 1])
  var outline = "M-2560 900V600H-700C-250 600-150 {first} 20 {first}"
  for column, level in levels {
    next = levels.get(column + 1) else level
    outline.add("Q{plot_x(column)} {level} {plot_x(column) + 20} {(level + next) / 2}")
  }

  outline + "C1430 {last} 1530 600 1980 600H3840V900Z"
}

// Repeats a small mark over the hillside.
fn specks(village: Village, seed: Int, mark: Str) -> Text {
  var path = ""
  for column, plot in village.plots {
    for row in 0..plot.ground {
      spot = seed + column * 9 + row
      x = plot_x(column) - 18 + scatter(spot, 36)
      path.add("M{x} {floor_y(row) - 8 + scatter(spot + 1, 28)}{mark}")
    }
  }

  path
}
