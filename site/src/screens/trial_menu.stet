import icons { Icon }
import router
import widgets/menus { Menu, MenuLink, RadioItem }
import ../book
import ../rules/trial { Trial }
import ../showing

pub view TrialMenu(open: Trial) {
  <Menu class="ghost trial-menu" aria-label="Trials">
    view label() {
      <span>{open.name}</span><Icon name={icons.chevron_down}/>
    }
    for trial in book.trials {
      <RadioItem
        checked={trial.id == open.id}
        on.click={
          showing.open_trial(trial.id)
          router.push("?")
        }
      >
        {trial.name}
      </RadioItem>
    }
    <hr/>
    <MenuLink href="?view=trial">"Settings and files"</MenuLink>
    <MenuLink href="?view=new_trial">"New trial"</MenuLink>
  </Menu>
}
