// The controls under the picture: the tools, Undo, the wind and the evening, with their caption.
import icons { Icon }
import ../rules/tools { Tool }
import ../rules/wind { Wind }
import ../state/evening
import ../state/hand
import ../state/town
import ../state/weather
import ./caption { caption }

pub view Toolbar() {
  <div class="toolbar">
    <div class="tools" role="group" aria-label="Tools">
      for tool in Tool.all {
        <button aria-pressed={hand.tool == tool} on.click={hand.pick_up(tool)}>
          <ToolIcon tool={tool}/>
          {tool.label}
        </button>
      }
    </div>
    <div class="cluster">
      <button
        class="ghost icon"
        aria-label="Undo"
        data-tip="Undo"
        disabled={not town.history.can_undo()}
        on.click={town.step_back()}
      >
        <Icon name={icons.undo_2}/>
      </button>
      <button
        class="ghost icon"
        aria-label="Redo"
        data-tip="Redo"
        disabled={not town.history.can_redo()}
        on.click={town.step_forward()}
      >
        <Icon name={icons.redo_2}/>
      </button>
    </div>
    <WindChoice/>
    <button class="primary" on.click={evening.begin_or_end()}>
      if evening.time.is_evening() {
        <Icon name={icons.sunrise}/>
        "End the evening"
      } else {
        <Icon name={icons.moon_star}/>
        "Call the evening"
      }
    </button>
    <p class="caption" role="status">{caption()}</p>
  </div>
}

view WindChoice() {
  <div class="segmented" role="group" aria-label="Wind">
    for wind in Wind.all {
      <button aria-pressed={weather.wind == wind} on.click={weather.set_wind(wind)}>
        {wind.label}
      </button>
    }
  </div>
}

view ToolIcon(tool: Tool) {
  match tool {
    :house => <Icon name={icons.house}/>
    :chimney => <Icon name={icons.brick_wall}/>
    :remove => <Icon name={icons.pickaxe}/>
    :strum => <Icon name={icons.music}/>
  }
}
