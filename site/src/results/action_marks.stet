// Each action has an icon as well as a color, so that it doesn't take color to tell them apart.
import icons { Icon }
import ../rules/policy { Action }

pub view ActionIcon(action: Action) {
  <span class="action-icon" data-action={action}>
    match action {
      :warning => <Icon name={icons.radio_tower}/>
      :correction => <Icon name={icons.pen_line}/>
      :next_edition => <Icon name={icons.archive}/>
    }
  </span>
}

pub view ActionBadge(action: Action) {
  <span class="action-badge" data-action={action}><ActionIcon action={action}/>{action.label}</span>
}
