import icons { Icon }
import ../rules/site { Importance }

// An ordinary site has no mark.
pub view ImportanceBadge(importance: Importance) {
  match importance {
    :favorite => <span class="badge importance primary">
      <Icon name={icons.star}/>{importance.label}
    </span>
    :minor => <span class="badge importance">{importance.label}</span>
    :ordinary => {}
  }
}
