import icons { Icon }
import widgets/menus { Menu, MenuItem }
import ../rules/presets { preset, village_name }
import ../rules/village { Hill, Village }
import ../state/sharing
import ../state/town

pub view VillageMenu() {
  <Menu aria-label="Villages">
    view label() {
      <Icon name={icons.map}/>
      <span class="wide-only">"Villages"</span>
    }
    for hill in Hill.all {
      <MenuItem on.click={town.change_to(Village(hill))}>"Start on a bare {hill.name}"</MenuItem>
    }
    <hr/>
    for hill in Hill.all {
      <MenuItem on.click={town.change_to(preset(hill))}>"Start from {village_name(hill)}"</MenuItem>
    }
    <hr/>
    <MenuItem on.click={sharing.copy_link()}>"Copy a link to this village"</MenuItem>
  </Menu>
}
