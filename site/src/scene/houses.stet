// A house is drawn with the middle of its doorstep at the origin.
import ../rules/village { Plot }
import ./layout { floor_y, plot_x, row_height, scatter }

pub view House(column: Int, plot: Plot) {
  live eaves = -plot.storeys * row_height
  live half = if plot.is_tower() { 15 } else { 18 }

  <g
    class="house painted plaster-{scatter(column, 6)}"
    class.tower={plot.is_tower()}
    transform="translate({plot_x(column)} {floor_y(plot.ground)})"
  >
    if plot.chimney > 0 {
      <Chimney foot={@eaves - 8} top={@eaves - plot.chimney * row_height - 33}/>
    }
    <path class="footing" d="M{-@half - 2} 0h{2 * @half + 4}v14q0 4-4 4H{2 - @half}q-4 0-4-4Z"/>
    <rect class="wall" x={-@half} y={@eaves} width={2 * @half} height={-@eaves}/>
    <path class="ledges" d={ledges(plot.storeys, @half)}/>
    <path class="shade" d="M{-@half} {@eaves}H{@half}V0h-6V{@eaves + 5}H{-@half}Z"/>
    <path class="window" d={windows(column, plot, false)}/>
    <path class="window lamplit" d={windows(column, plot, true)}/>
    <path class="door" d="M{if plot.is_tower() { -5 } else { -12 }} 0v-13a5 5 0 0 1 10 0V0Z"/>
    <g class="roof" transform="translate(0 {@eaves})">
      if plot.is_tower() {
        <path class="tiles" d="M-20 2Q-6-6 0-24Q6-6 20 2Z"/>
        <path class="shade" d="M0-24Q6-6 20 2H6Z"/>
      } else {
        <path class="tiles" d="M-22 3L0-22L22 3Z"/>
        <path class="shade" d="M0-22L22 3H9Z"/>
        <path class="ledges" d="M-15-4h30M-9-11h18"/>
      }
      <circle class="peg" cy="-25" r="2.8"/>
    </g>
  </g>
}

view Chimney(foot: Int, top: Int) {
  <rect class="chimney" x="-4.5" y={top} width="9" height={foot - top}/>
  <path class="mortar" d="M0 {top}V{foot}"/>
  <rect class="shade" x="1.5" y={top} width="3" height={foot - top}/>
  <rect class="chimney-cap" x="-6.5" y={top - 2} width="13" height="4" rx="1"/>
}

fn ledges(storeys: Int, half: Int) -> Text {
  var path = ""
  for storey in 1..storeys { path.add("M{-half} {-storey * row_height}H{half}") }
  path
}

// Some windows light up in the evening, and the rest stay dark. This draws one kind or the other.
fn windows(column: Int, plot: Plot, are_lamplit: Bool) -> Text {
  var path = ""
  for storey in 0..plot.storeys {
    for x in window_edges(plot.is_tower(), storey) {
      if (scatter(column * 31 + storey * 5 + x + 20, 4) > 0) != are_lamplit { continue }
      path.add("M{x} {-storey * row_height - 11}v-10a3.5 3.5 0 0 1 7 0v10Z")
    }
  }

  path
}

// The ground floor leaves room for the door.
table window_edges(is_tower: Bool, storey: Int) -> List<Int> {
  true  | 0 => []
  true  | _ => [-4]
  false | 0 => [3]
  false | _ => [-11, 3]
}
