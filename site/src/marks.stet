// The small signs that stand for the same thing on every screen.
import icons { Icon }
import ../../share/ratings { Area }
import ../../share/verdicts { Verdict }

pub view AreaIcon(area: Area) {
  match area {
    :shelves => <Icon name={icons.shelving_unit}/>
    :coffee => <Icon name={icons.coffee}/>
    :trash => <Icon name={icons.trash_2}/>
    :register => <Icon name={icons.banknote}/>
  }
}

// Each verdict has a shape as well as a color.
pub view VerdictIcon(verdict: Verdict) {
  match verdict {
    :fixed => <Icon name={icons.wrench}/>
    :kept_up => <Icon name={icons.check}/>
    :inherited => <Icon name={icons.corner_down_right}/>
    :let_slip => <Icon name={icons.trending_down}/>
  }
}

pub view VerdictBadge(verdict: Verdict) {
  <span class="badge verdict {verdict.name}"><VerdictIcon verdict={verdict}/>{verdict.label}</span>
}

pub view AreaVerdict(area: Area, verdict: Verdict) {
  <span class="badge verdict {verdict.name}">
    <AreaIcon area={area}/>
    "{area.label}: {verdict.label}"
  </span>
}

pub view RepliedBadge(is_outdated: Bool) {
  <span class="badge primary replied">
    {if is_outdated { "Manager replied to an earlier version" } else { "Manager replied" }}
  </span>
}
