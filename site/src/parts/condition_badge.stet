import ../rules/profile { Condition }

pub view ConditionBadge(condition: Condition) {
  <span class="badge {condition.tone}">{condition.label}</span>
}
