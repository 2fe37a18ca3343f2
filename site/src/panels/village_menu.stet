import icons { Icon }
import widgets/menus { Menu, MenuItem }
import ../rules/postcard
import ../rules/presets { preset, village_name }
import ../rules/strings { notes_of }
import ../rules/village { Hill, Village }
import ../state/aside
import ../state/sharing
import ../state/town

pub view VillageMenu() {
  <Menu aria-label="Villages">
    view label() {
      <Icon name={icons.map}/>
      <span class="wide-only">"Villages"</span>
    }
    for hill in Hill.all {
      <MenuItem on.click={town.start_from(Village(hill))}>"Start on a bare {hill.name}"</MenuItem>
    }
    <hr/>
    for hill in Hill.all {
      <MenuItem on.click={town.start_from(preset(hill))}>
        "Start from {village_name(hill)}"
      </MenuItem>
    }
    <hr/>
    <MenuItem on.click={sharing.copy_link()}>"Copy a link to this village"</MenuItem>
    if not aside.villages.is_empty() {
      <hr/>
      <div role="group" aria-labelledby="earlier-villages">
        <p id="earlier-villages">"Earlier villages"</p>
        for place, village in aside.villages key postcard.write(village) {
          <MenuItem on.click={town.start_from(aside.villages[place])}>{describe(village)}</MenuItem>
        }
      </div>
    }
  </Menu>
}

fn describe(village: Village) -> Text {
  houses = village.plots.count(plot => plot.has_house()).with_noun("house", "houses")
  notes = notes_of(village).size.with_noun("note", "notes")
  counts = "The {village.hill.name}, {houses}, {notes}"
  bars = village.song.bars.size
  if bars == 0 { counts } else { "{counts}, {bars.with_noun("bar", "bars")}" }
}
